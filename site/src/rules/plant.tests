import ../test_helpers/samples { forked_plant }

test "a plant counts its leaves" {
  expect forked_plant().leaf_count() == 11
  expect forked_plant().leaves_on([0, 3, 6]) == 3
  expect Plant().leaf_count() == 0
}

test "heights are counted along the stems, from the soil" {
  plant = forked_plant()
  expect plant.ids().map(id => plant.height(id)) == [1, 2, 3, 4, 5, 3, 4, 5, 1]
}

test "a node carries itself and all that grows from it" {
  plant = forked_plant()
  expect plant.ids().filter(id => plant.carries(1, id)) == [1, 2, 3, 4, 5, 6, 7]
  expect plant.ids().filter(id => plant.carries(2, id)) == [2, 3, 4]
  expect plant.ids().filter(id => plant.carries(8, id)) == [8]
}

test "a side shoot, and each stem from the soil, gets the next letter" {
  plant = forked_plant()
  expect plant.nodes.map(node => node.shoot) == [0, 0, 0, 0, 0, 1, 1, 1, 2]
  expect plant.shoot_count == 3
}
