import ./clues { Overlap }
import ./floor_plan { position }

test "a case's picture has just what its evidence has" {
  set_time_limit(120s)
  level = Level.all[each(0..4)]
  found = generate(level, each(1, 2, 77, 4096, 999_999))
  evidence = found.mystery.evidence
  expect evidence.stretches.size == level.stretches and found.curves.size == level.stretches
  expect evidence.stretches.count(it => it.is_scuffed) == level.scuffs
  expect found.crossings.map(it => Overlap { top: it.top, under: it.under }) == evidence.overlaps
  for index, stretch in evidence.stretches {
    curve = found.curves[index]
    expect curve.pose_at(0.0).point.distance_to(position(stretch.from)) < 0.01
    expect curve.pose_at(curve.length).point.distance_to(position(stretch.to)) < 0.01
    expect evidence.stretches.count(other => other.joins(stretch.from, stretch.to)) == 1
  }
}

test "the first cases of each level fit it, and either verdict comes up" {
  set_time_limit(120s)
  level = Level.all[each(0..4)]
  mysteries = List.filled_by(10, index => generate(level, index + 1).mystery)
  expect mysteries.all(it => level.misfit(it) == 0)
  expect 0 < mysteries.count(it => it.verdict == :cake_first) < 10
}

// Links and saved tracings name a case by its number, so a change here changes what they mean.
test "a number always gives the same case" {
  expect generate(:puppy, 1).mystery.real_walk.map(step => step.to)
    == [:teddy, :paint, :mud, :tulips, :teddy, :bath, :cake, :flour, :mud, :cat, :basket]
}
