import ../design { Design }
import ../tests/helpers/designs { choice, choosing }

// People have saved these, so they have to go on being read.
test "choices are saved with the design, oldest first" {
  design = choosing(Design {}, [choice(:park, 1, 2), choice(:houses, 5, 6)])
  text = json.encode(design)
  expect text.ends_with(
    `"seed":1,"choices":[`
      + `{"at":{"x":100,"y":200},"wish":"park"},{"at":{"x":500,"y":600},"wish":"houses"}]}`
  )
  expect json.try_decode<Design>(text) == design
}
