// Getting a list a page at a time, through the real server.
import server/scenarios
import ../college { member, publish_essay }
import ../main { with_server }

test "a list comes in pages of 1 to 200 items, each of which leads to the next" with scenarios {
  with_server(() => {
    (lee, sue) = (member("lee", "lecturer"), member("sue", "support"))
    ids = List.filled_by(3, _ => publish_essay(lee, sue))
    for (reader, path) in [(member("ann"), "/editions"), (lee, "/assignments")] {
      first = reader.get("{path}?limit=2")
      last = reader.get("{path}?limit=2&from={first.text_at("next").percent_encode()}")
      expect first.int_at("items.size") == 2 and last.int_at("items.size") == 1
      expect last.json_at("next") == "null"

      listed = [
        first.text_at("items.0.id"),
        first.text_at("items.1.id"),
        last.text_at("items.0.id"),
      ]
      expect listed.sorted() == ids.sorted()
      expect [200, 0, 201].map(limit => reader.get("{path}?limit={limit}").status())
        == [200, 400, 400]
    }
  })
}
