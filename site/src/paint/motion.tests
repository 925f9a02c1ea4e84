import ../rules/world { World }

test "turning back past zero goes the short way" {
  var jar = Jar(World {}, 1)
  var motion = Motion(jar)
  jar.turn(-1)
  motion.follow(jar, 5.0, false)
  expect (motion.turn + 15.0).abs() < 0.01
}

test "a time lapse stays in daylight" {
  var jar = Jar(World {}, 1)
  var motion = Motion(jar)
  jar.put_lid_on()
  for _ in 0..48 {
    jar.pass_hour()
    motion.follow(jar, 0.5, true)
    expect 10.0 <= motion.hour <= 11.01
  }
}
