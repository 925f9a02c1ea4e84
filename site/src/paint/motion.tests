import ../rules/world { World }

test "turning back past zero goes the short way" {
  var jar = Jar(World {}, 1)
  var motion = Motion(jar)
  jar.turn(-1)
  motion.follow(jar, 5.0, Manner {})
  expect (motion.turn + 15.0).abs() < 0.01
}

test "a calm picture's breeze stands still" {
  jar = Jar(World {}, 1)
  var motion = Motion(jar)
  motion.follow(jar, 1.0, Manner {})
  motion.follow(jar, 1.0, Manner { is_calm: true })
  expect motion.seconds == 1.0
}

test "a time lapse stays in daylight" {
  var jar = Jar(World {}, 1)
  var motion = Motion(jar)
  jar.put_lid_on()
  for _ in 0..48 {
    jar.pass_hour()
    motion.follow(jar, 0.5, Manner { is_time_lapse: true })
    expect 10.0 <= motion.hour <= 11.01
  }
}
