import ../design { Design }
import ../tests/helpers/designs { named, own }

expect tidied("  Lamplighters \t\u{a0} Way ") == "Lamplighters Way"
expect length_of("Église") == 6 and length_of("E\u{301}glise") == 6
expect length_of("e\u{301}\u{301}\u{301}") == 3
expect key_of("TÍN STREET") == "tin street"
expect key_of("ÀÂÄÅÃÇÉÈÊËÎÏÑÔÖØÙÛÜŸ") == "aaaaaceeeeiinooouuuy"

// People have saved these, so they have to go on being read.
test "names are saved with the design, oldest first" {
  names = [own("Mill Row", 1, 2, :street(Way { x: 3, y: -4 })), own("Inn", 5, 6, :lot)]
  text = json.encode(named(Design {}, names))
  expect text.ends_with(
    `"seed":1,"names":[`
      + `{"text":"Mill Row","anchor":{"at":{"x":100,"y":200},"sort":{"street":{"x":3,"y":-4}}}},`
      + `{"text":"Inn","anchor":{"at":{"x":500,"y":600},"sort":"lot"}}]}`
  )
  expect json.try_decode<Design>(text) == named(Design {}, names)
}
