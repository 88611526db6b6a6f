// A volume is ready once all of it has been in a proof, and nothing is left to do.
import keys
import server/scenarios
import ../main {
  accept_first, ask, ask_wife, billed, changed_entries, deming, editor, is_ready, post_volume,
  send_pages, send_proof, statuses, test_keys, totals, unproofed, wenfu, wenfu_revised, wenhua,
  with_volume,
}
import ../model { Four }

with scenarios
with Keys, keys.KeyChecks = test_keys()

test "a volume is ready once it has a proof with nothing left to do" {
  with_volume(["1=王明", "2=生于"], (east, press) => {
    expect not is_ready()
    _ = send_proof(press, 1, ["1=王明", "2=生于"])
    expect is_ready()

    _ = ask(east, "1", "明", "鸣")
    expect not is_ready() and east.get("/volumes/1").int_at("open_corrections") == 1
    _ = ask(east, "1", "明", "铭")
    expect not is_ready() and east.get("/volumes/1").int_at("waiting_corrections") == 2
    _ = editor().post("/corrections/1/uphold", "")

    _ = send_proof(press, 2, ["1=王鸣", "2=生於"])
    expect not is_ready() and east.get("/volumes/1").int_at("unrequested_changes") == 1
    _ = accept_first(editor())
    expect is_ready()

    _ = send_proof(press, 3, each(["1=王明", "2=生於"], ["1=王鸣", "2="], ["1=王鸣", "3=生於"]))
    expect not is_ready()
  })
}

test "volumes don't affect each other" {
  with_volume(["1=王明"], (east, press) => {
    _ = post_volume("卷二", ["1=王明"])
    _ = ask(east, "1", "明", "鸣")
    _ = send_proof(press, 1, ["1=玉明"])
    clean = press.post("/volumes/2/proofs", `{"round":1,"entries":[{"key":"1","text":"王明"}]}`)
    expect totals(clean) == [0, 0, 0, 0, 0]
    listed = east.get("/volumes")
    expect listed.json_at("items.0.ready") == "false" and listed.json_at("items.1.ready") == "true"
  })
}

// ## Entries that have never been in type

test "a volume isn't ready until each of its manuscript's entries has been in a proof" {
  with_volume([deming, wenfu, wenhua], (_, press) => {
    _ = send_pages(press, 1, [deming])
    expect not is_ready() and unproofed() == 2
    if each(true, false) {
      _ = send_pages(press, 2, [deming, wenfu])
      expect not is_ready() and unproofed() == 1
      _ = send_pages(press, 3, [wenhua])
      expect is_ready() and unproofed() == 0
    } else {
      _ = send_proof(press, 2, [deming, wenfu])
      expect not is_ready() and unproofed() == 0 and changed_entries() == "12-3"
    }
  })
}

type Listing = whole | partial(Four) | partial_of_two(Four) | out_of_turn(Four)
type Listings = List<Listing> where it.size <= 8

// The manuscript has an empty entry, and lacks the last one that a proof can list.
test "a volume counts its own entries that no proof has listed, and waits for just those" (
  listings: Listings,
) {
  set_time_limit(5m)
  pages: List<Str> = [deming, wenfu, "12-3=", "12-4="]
  with_volume(pages[..3], (_, press) => {
    expect post_volume("卷二", pages[..3]).int_at("id") == 2
    var unseen = Set.of([0, 1, 2]), round = 1
    for listing in listings {
      listed: List<Int> = match listing {
        :whole => [0, 1, 2]
        :partial(key) => [Int(key)]
        :partial_of_two(key) => [Int(key), (key + 1) % 4]
        :out_of_turn(key) => {
          expect send_pages(press, round + 1, [pages[key]]).status() == 409
          continue
        }
      }

      sent = if listing == :whole {
        send_proof(press, round, pages[..2])
      } else {
        send_pages(press, round, listed.map(key => pages[key]))
      }

      expect sent.status() == 201
      (unseen, round) = (unseen.difference(Set.of(listed)), round + 1)
      expect is_ready() == unseen.is_empty() and unproofed() == unseen.size
    }

    expect unproofed() == unseen.size and unproofed(2) == 3
  })
}

test "a request in an unproofed entry is charged for the round that lists that entry" {
  with_volume([deming, wenfu], (east, press) => {
    _ = send_pages(press, 1, [deming])
    id = ask_wife(east)
    expect unproofed() == 1 and billed(1, [id]) == "not_worked_in 0.00 5.00"
    _ = send_pages(press, 2, [wenfu_revised])
    expect statuses() == "done" and is_ready() and billed(2, [id]) == "alteration 5.00 0.00"
  })
}

test "an entry that a request adds isn't one of the manuscript's" {
  with_volume([deming, wenfu], (east, press) => {
    expect ask(east, "12-3", "", "文华，葬东山。").status() == 201 and unproofed() == 2
    _ = send_pages(press, 1, [wenhua])
    expect statuses() == "done" and not is_ready() and unproofed() == 2
  })
}
