// Phones in the field read these exact forms.
import ./samples { card_for, cards_for, with_start_of }

expect whole_json("v1", []) == `{"whole":["v1",[]]}`

expect whole_json("v1", [card_for(7, reactions: 2)])
  == `{"whole":["v1",[{"i":7,"n":2,"a":"ada","o":"news","w":0,"t":"text of 7."}]]}`

test "a patch has each kind of step, and only the new post's text" {
  held = cards_for([1, 2, 3, 4]).map(card => card.seen())
  feed = [card_for(5), card_for(3, reactions: 9), card_for(4), card_for(2)]
  inserted = `{"i":5,"n":0,"a":"ada","o":"news","w":0,"t":"text of 5."}`
  expect patch_json("v1", held, "v2", feed, 4)
    == `{"patch":["v1","v2",[{"c":[2,9]},{"r":0},{"i":[0,` + inserted + `]},{"m":[1,3]}]]}`
}

test "a text that was cut says how much is left out, and can be extended or shortened" {
  (short, long) =
    (with_start_of(card_for(1), "now ₦900", 3), with_start_of(card_for(1), "now ₦900", 5))
  expect whole_json("v1", [short])
    == `{"whole":["v1",[{"i":1,"n":0,"a":"ada","o":"news","w":0,"t":"now","x":7}]]}`
  expect patch_json("v1", [short.seen()], "v2", [long], 1)
    == `{"patch":["v1","v2",[{"e":[0," ₦"]}]]}`
  expect patch_json("v2", [long.seen()], "v1", [short], 1) == `{"patch":["v2","v1",[{"k":[0,3]}]]}`
}
