// Whole examples, from the constraints to the record that's left, through the public names.

import json
import ./patchcheck { Condition, Update }
import ./test/shorthand {
  applied, at_most, broken, if_present, is_among, names, plan_under, rule, verdict, wrong_kind,
}

test "an empty step is a member whose name is empty" {
  update = `{"a..b":{"set":1}}`
  plan = plan_under([], update)
  expect plan.answer == :read(["a", "a."]) and plan.whole_fields() == []
  expect verdict(plan, `{}`) == :accept and verdict(plan, `{"a":{"b":5}}`) == :accept
  expect applied(update, `{}`) == `{"a":{"":{"b":1}}}`
  expect applied(update, `{"a":{"b":5}}`) == `{"a":{"":{"b":1},"b":5}}`
  expect verdict(plan, `{"a":{"":5}}`) == wrong_kind("a..b")
}

test "an increment by 0 can break a constraint by creating its field" {
  rules = [rule("coupon", if_present("discount", :present("coupon")))]
  plan = plan_under(rules, `{"discount":{"increment":0}}`)
  expect plan.answer == :read(["coupon", "discount"]) and plan.whole_fields() == []
  expect verdict(plan, `{}`) == broken("coupon")
  expect verdict(plan, `{"coupon":null}`) == :accept
  expect verdict(plan, `{"coupon":"x","discount":"y"}`) == wrong_kind("discount")
}

test "a text's length counts code points" {
  rules = [rule("short", if_present("t", :compare(:text_length("t"), :at_most, :constant(2))))]
  expect plan_under(rules, `{"t":{"set":"\ud83d\ude00\ud83d\ude00"}}`).answer == :accept
  expect plan_under(rules, `{"t":{"set":"e\u0301e"}}`).answer
    == :reject(:certain([:broken("short")]))
}

test "items of different kinds are never repeats" {
  plan = plan_under([rule("differ", :distinct("l"))], `{"l":{"append":[1,true]}}`)
  expect plan.answer == :read(["l"]) and plan.whole_fields() == []
  expect verdict(plan, `{"l":["1",[1],{"a":1},false]}`) == :accept
  expect verdict(plan, `{"l":[true]}`) == broken("differ")
}

test "a field under two premises reads just those, and only for a value that's not valid" {
  filled = names("f", 30)
    .map(field => if_present(field, :compare(:text_length(field), :at_least, :constant(1))))
  in_eu = Condition.implies(is_among("region", ["eu"]), :all(filled))
  rules = [rule("sale", :implies(is_among("status", ["live"]), :all([:present("shop"), in_eu])))]
  expect plan_under(rules, `{"f7":{"set":"x"}}`).answer == :accept

  plan = plan_under(rules, `{"f7":{"set":""}}`)
  expect plan.answer == :read(["region", "status"]) and plan.whole_fields() == []
  expect verdict(plan, `{"status":"live","region":"eu","shop":1}`) == broken("sale")
  expect verdict(plan, `{"status":"live","region":"us","shop":1}`) == :accept
  expect verdict(plan, `{"region":"eu"}`) == :accept
}

test "all five changes to one object read only a field outside it" {
  rules = [
    rule("counted", :compare(:list_length("o.lines"), :equal, :number("o.count"))),
    rule("currency", if_present("o.currency", is_among("o.currency", ["EUR", "NOK"]))),
    rule("note", if_present("o.note", :kind("o.note", :text))),
    rule("credit", at_most("o.total", "credit")),
  ]

  update = `{"o.lines":{"append":["x"]},"o.count":{"increment":1},"o.currency":{"default":"EUR"},`
    + `"o.note":"clear","o.total":{"set":70}}`
  plan = plan_under(rules, update)
  expect plan.answer == :read(["credit"]) and plan.whole_fields() == []
  expect "{plan.guard}" == "credit >= 70"

  stored = `{"credit":70,"o":{"lines":[],"count":0,"note":"n","total":0}}`
  expect verdict(plan, stored) == :accept
  expect applied(update, stored)
    == `{"credit":70,"o":{"count":1,"currency":"EUR","lines":["x"],"total":70}}`
  expect verdict(plan, stored.replace("70", "69")) == broken("credit")
}

test "a number in JSON may have 5,000 digits, and no more" {
  nines = "9".repeat(5000)
  expect applied(`{"a":{"set":` + nines + "}}", `{}`) == `{"a":` + nines + "}"
  expect Update.from_json(`{"a":{"set":9` + nines + "}}") fails json.Error { .. }
}

// README.md warns of the next two.
test "an update in JSON loses a repeated member, and half a surrogate pair" {
  expect applied(`{"a":{"set":{"x":1,"x":2}}}`, `{}`) == `{"a":{"x":2}}`
  expect applied(`{"a":{"set":"\ud800"}}`, `{}`) == applied(`{"a":{"set":"\ufffd"}}`, `{}`)
}

test "a value that's passed under its dotted name counts as absent" {
  rules = [rule("limit", if_present("card.limit", at_most("spent", "card.limit")))]
  plan = plan_under(rules, `{"spent":{"set":50}}`)
  expect verdict(plan, `{"card":{"limit":10}}`) == broken("limit")
  expect verdict(plan, `{"card.limit":10}`) == :accept
}
