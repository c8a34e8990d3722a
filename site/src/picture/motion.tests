fn mark_at(y: F64) -> Mark { Mark { name: "Ely", at: Point(100.0, y), radius: 5.0 } }

test "however often the scene changes, the picture comes to rest on the last one" (
  visits: List<(Scene, u8)>,
) {
  var motion = Motion {}
  for (scene, milliseconds) in visits {
    _ = motion.advance(F64(milliseconds) / 1000.0, scene, [mark_at(F64(Int(scene)) * 150.0)])
  }

  var frames = 0
  while motion.advance(1.0 / 60.0, :funnel, [mark_at(40.0)]) { frames += 1 }
  expect frames < 150 and motion.dots.get("Ely")?.at == Point(100.0, 40.0)
  expect motion.layers == Layers { ladder: 0.0, axes: 1.0, funnel: 1.0 }
}

test "a dot is dark on its way out of the funnel, and as soon as it turns back" {
  var motion = Motion {}
  _ = motion.advance(10.0, :funnel, [mark_at(300.0)])
  outside = Mark { ..mark_at(20.0), verdict: :above }
  while motion.advance(0.016, :funnel, [outside]) {
    expect motion.dots.all((_, dot) => dot.glow == 0.0 or dot.at == outside.at)
  }

  expect motion.dots.get("Ely")?.glow == 1.0
  _ = motion.advance(0.001, :funnel, [mark_at(300.0)])
  expect motion.dots.get("Ely")?.glow == 0.0
}
