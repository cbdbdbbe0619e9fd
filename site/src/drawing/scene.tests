import ../growing/growth { grow }
import ../growing/species { Stock }

pub fn is_all_in_view(specimen: Specimen, scene: Scene) -> Bool {
  specimen.plant.ids().all(id => {
    points = outline(specimen, [id]).map(point => scene.poses[id].place(point))
    points.all(point => 0.0 <= point.x <= width and 0.0 <= point.y <= height)
  })
}

test "a whole plant fits in the picture" (stock: Stock) {
  specimen = grow(stock)
  expect is_all_in_view(specimen, whole(specimen))
}
