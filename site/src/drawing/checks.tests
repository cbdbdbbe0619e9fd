import ../growing/specimen { Specimen }
import ./pose { outline }
import ./scene { Scene, height, width }

pub fn is_all_in_view(specimen: Specimen, scene: Scene) -> Bool {
  specimen.plant.ids().all(id => {
    points = outline(specimen, [id]).map(point => scene.poses[id].place(point))
    points.all(point => 0.0 <= point.x <= width and 0.0 <= point.y <= height)
  })
}
