test "pots never overlap or leave the picture, even one for every node" {
  pots = each(1..=50)
  poses = List.filled_by(pots, at => pot_on_shelf(at + 1, pots).pose)
  for at, pose in poses {
    expect 50.0 < pose.at.x < width - 50.0 and 0.0 < pose.at.y < shelves_height
    expect poses[..at].all(other => other.at.distance_to(pose.at) > 96.0 * pose.scale)
  }
}
