expect Query("River flood, river").words == ["flood", "river"]
expect Query("flood RIVER") == Query("river flood")
expect Query("river flood", :any_word) != Query("river flood")

test "a query needs a word" { expect Query(each("", "  ", "?!")) fails NoWords {} }

test "a query with no words is refused with a message" {
  var message = ""
  _ = Query("?!") catch error { message = "{error}" }
  expect message == "the query has no words"
}
