import test_tabs
import ./geometry/polygon
import ./tests/helpers/driving { open_link }
import ./tests/helpers/reading { figure, houses_drawn, said_at }

with test_tabs

// This town has a lot that's 200 m long, and wraps round two other streets.
const link = "/#town=eyJtYXJrZXJzIjpbeyJwYXR0ZXJuIjoiZ3JpZCIsImF0Ijp7IngiOjM4NywieSI6NDY0fSwicmVhY2giOjIwMCwiYW5nbGUiOjZ9LHsicGF0dGVybiI6ImNpcmNsZSIsImF0Ijp7IngiOjQ3OSwieSI6MjM0fSwicmVhY2giOjE2NCwiYW5nbGUiOjg3fV0sInJpdmVyIjpbeyJ4Ijo0NjIsInkiOjE0OX0seyJ4Ijo0MTAsInkiOjMzN30seyJ4Ijo1MzAsInkiOjUwM30seyJ4Ijo0OTEsInkiOjY4OX0seyJ4Ijo1OTIsInkiOjg1OX1dLCJicmlkZ2VzIjoxLCJibG9ja19zaXplIjo2NCwic2VlZCI6MTkyMjI3NjMzOH0"

test "a very large lot has one ordinary house" {
  tab = open_link(link)
  houses = houses_drawn(tab)
  expect (figure(tab, "Streets"), figure(tab, "Lots"), houses.size) == (45, 534, 534)
  expect houses.map(it => polygon.area(it)).filter(area => area > 500.0) == []

  expect said_at(tab, 540, 200) == ["A lot on Linnet Lane", "8,731 m²"]
}
