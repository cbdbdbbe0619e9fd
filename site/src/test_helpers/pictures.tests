// What any picture of a plant has to meet.
import ../drawing/pose { outline }
import ../drawing/scene { Scene, height, width }
import ../growing/specimen { Specimen }

pub fn is_all_in_view(specimen: Specimen, scene: Scene) -> Bool {
  specimen.plant.ids().all(id => {
    points = outline(specimen, [id]).map(point => scene.poses[id].place(point))
    points.all(point => 0.0 <= point.x <= width and 0.0 <= point.y <= height)
  })
}
