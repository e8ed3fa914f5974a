// The algebra behind the claims in geometry.stet.
part of geometry

proof fn mirror_keeps_length(heading: Heading, mirror: Heading, image: Point) {
  spec along = heading.vector().dot(mirror.vector())

  require identical(image, mirror.vector() * (2.0 * along) - heading.vector())

  claim image.x.abs() <= 6.0 and image.y.abs() <= 6.0
  claim (image.length_squared() - 1.0).abs() <= 1e-13

  across = heading.vector().cross(mirror.vector())
  prove (along * along + across * across - 1.0).abs() <= 1e-13
  stretch = mirror.vector().length_squared() - 1.0
  prove (
    image.length_squared() - heading.vector().length_squared() - 4.0 * (along * along * stretch)
  ).abs() <= 4e-14
}

proof fn sum_runs_along_mirror(
  before: Heading,
  mirror: Heading,
  image: Point,
  after: Heading,
  line: Point,
) {
  require line.x.abs() <= 3.1e7, line.y.abs() <= 3.1e7, mirror.vector().cross(line).abs() <= 1e-7
  require identical(
    image,
    mirror.vector() * (2.0 * before.vector().dot(mirror.vector())) - before.vector(),
  )
  require (after.x - image.x).abs() <= 1e-13, (after.y - image.y).abs() <= 1e-13
  claim (before.vector().cross(line) + after.vector().cross(line)).abs() <= 8e-6

  prove (before.vector().cross(line) + image.cross(line)).abs() <= 1e-6
}
