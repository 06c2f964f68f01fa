expect Query("River flood, river").words == ["flood", "river"]
expect Query("flood RIVER") == Query("river flood")
expect Query("river flood", :any_word) != Query("river flood")

test "a query needs a word" { expect Query(each("", "  ", "?!")) fails NoWords {} }
