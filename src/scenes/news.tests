// Everyone hears the same news, in the same order, and it adds up to the plan.
import random
import tasks
import server/scenarios {
  close, power_loss, set_disk_fault, start, wait, write_bytes, write_bytes_until,
}
import ../clients { Block, Client, View, drawn_command, opening_lines }
import ../main { with_server }
import ../reading { word }
import ./steps { ask, is_reply, listen, send, set_up, sign_in }

with scenarios

const team: List<Str> = ["ann", "bo", "cy"]

// Lays out the opening plan, and returns a client for each of the team, on a connection of that
// name.
fn join_team() -> List<Client> {
  set_up(opening_lines)
  sign_in("cy")
  team.map(name => {
    _ = listen(name)
    var client = Client {}
    client.hear(send(name, "show"))
    Client { view: client.view }
  })
}

// What someone is shown who has heard none of the news.
fn newcomers_view() -> View {
  var newcomer = Client {}
  newcomer.hear(send("newcomer", "hello cy-0123456789abcdef"))
  close("newcomer")
  newcomer.view
}

// The preview of this organizer's drag, which has to be of where its outline rests.
fn preview_of(view: View, organizer: Str) -> Block? {
  id = try view.outlines.keys().first_where(id => word(view.outlines[id], 2) == organizer)
  preview = view.previews.get(id) else panic("a drag that rests has a preview")
  expect preview.header.words().list()[3..] == view.outlines[id].words().list()[4..]
  preview
}

test "changes that are made at once are announced one by one, each under its author's name" {
  with_server(() => {
    sign_in("cy")
    names = ["ann", "bo"]
    replies = simulate(only: [], () => {
      tasks.map_index(2, i => ask(names[i], "place stall {names[i]} {i} 0 1 1"))
    })

    expect replies.sorted() == ["ok 1", "ok 2"]
    order = if replies[0] == "ok 1" { [0, 1] } else { [1, 0] }
    blocks = List.filled_by(2, turn => {
      name = names[order[turn]]
      "change {turn + 1} {name}\nthing stall {name} {order[turn]} 0 1 1 {name}\nend\n"
    })

    expect listen("cy") == blocks.join("")
  })
}

test "an organizer whose change is waiting its turn still hears of the one before it" {
  with_server(() => {
    set_disk_fault(:slow(10s))
    for who in ["ann", "bo"] { _ = write_bytes(who, "flow-rate 50\n", 100ms) }
    wait(11s)
    expect listen("ann").ends_with("ok 1\n")
    expect listen("bo") == "change 1 ann\nfield 100 60\nlane-width 4\nflow-rate 50\nend\n"
  })
}

test "whoever follows the news has what `show` sends, and each drop does what its preview said" {
  set_time_limit(120s)
  var rng = random.new(u64(each(0..4))), seen = Map<Text, Int>()
  with_server(() => {
    var members = join_team()
    for _ in 0..250 {
      at = rng.below(team.size)
      (name, before) = (team[at], copy members[at].view)
      preview = preview_of(before, name)
      line = drawn_command(edit rng, before, preview is not none)
      members[at].hear(send(name, line))
      for i, member in team { members[i].hear(listen(member)) }

      // `show` starts its own client afresh, and repeats the drags.
      shown = newcomers_view()
      for i, member in members {
        expect (line, member.view) == (line, shown)
        if line != "show" { expect member.news == members[at].news }
        expect member.changes == members[at].changes
      }

      [reply] = members[at].replies else panic("a request gets one reply")
      is_change = word(line, 0) is not ("drag" | "cancel" | "show") and reply.starts_with("ok")
      if is_change {
        expect reply == "ok {shown.revision}"
        expect members[at].changes.map(it => it.header) == ["change {shown.revision} {name}"]
      } else {
        expect shown == View { ..before, outlines: shown.outlines, previews: shown.previews }
      }

      if line == "drop" and preview is some(promise) {
        refusal = "refused {name} {reply.trim_prefix("error ")}"
        expect promise.body == if is_change { members[at].changes[0].body } else { [refusal] }
        expect preview_of(shown, name) is none
        seen.increment("drop {word(reply, 0)}")
      }

      for news in members[at].news { seen.increment(word(news, 0)) }
      members = members.map(member => Client { view: member.view })
    }
  })

  for kind in [
    "drop ok", "drop error", "removed", "narrowed", "refused", "lane", "field", "people",
    "clear-without", "clear-limit",
  ] {
    expect (kind, min(seen.get(kind) else 0, 3)) == (kind, 3)
  }
}

test "when all act at once, all hear the same story, and a power failure loses none of it" {
  set_time_limit(120s)
  var rng = random.new(u64(each(0..3)))
  with_server(() => {
    var members = join_team()
    start_view = copy members[0].view
    scripts = team.map(_ => {
      lines = List.filled_by(15, i => drawn_command(edit rng, start_view, i % 2 == 1))

      // Whatever the order, nothing can refuse the new rate.
      lines.filter(line => line != "show") + ["flow-rate {1 + rng.below(99)}", "cancel"]
    })

    // Each sends its whole script without waiting for a reply.
    heard = simulate(only: [], () => tasks.map_index(team.size, i => {
      arrived = write_bytes_until(team[i], scripts[i].join("\n") + "\n", 60s, so_far => {
        so_far.bytes().utf8_lossy().lines().count(is_reply) == scripts[i].size
      })

      arrived.bytes().utf8_lossy()
    }))

    for i, name in team { members[i].hear(heard[i] + listen(name)) }
    shown = newcomers_view()
    var confirmed = List<Text>()
    for i, member in members {
      expect member.view == shown and member.news == members[0].news
      expect member.replies.size == scripts[i].size
      for at, reply in member.replies {
        if word(reply, 0) == "ok" and word(scripts[i][at], 0) is not ("drag" | "cancel") {
          confirmed.push("change {word(reply, 1)} {team[i]}")
        }
      }
    }

    expect confirmed.sorted() == members[0].changes.map(change => change.header).sorted()
    expect Set.of(confirmed.map(header => word(header, 2))).size == team.size

    power_loss()
    start([])
    expect newcomers_view() == shown
  })
}

test "whoever follows the news has what `show` sends, even if the disk fails for a while" {
  with_server(() => {
    var members = join_team()
    set_disk_fault(each(:full, :error, :error_after(1), :slow(3s)))
    for x in 4..7 { members[0].hear(send("ann", "place stall s{x} {x} 7 1 1")) }
    set_disk_fault(:ok)
    wait(1m)
    members[0].hear(send("ann", "flow-rate 50"))
    for i, name in team { members[i].hear(listen(name)) }

    shown = newcomers_view()
    for member in members { expect member.view == shown }
    for member in members {
      expect member.changes.size == shown.revision - opening_lines.size
    }

    expect members[0].replies[3] == "ok {shown.revision}"
    for x in 4..7 {
      reply = members[0].replies[x - 4]
      if reply != "error maybe-saved" { expect shown.things.has("s{x}") == reply.starts_with("ok") }
    }
  })
}

test "whatever they have asked for, nobody hears the news later than someone who only watches" {
  set_time_limit(120s)
  var rng = random.new(u64(each(0..3)))
  with_server(() => {
    var members = join_team(), watcher = Client {}
    watcher.hear(send("watcher", "hello cy-0123456789abcdef"))
    start_view = copy watcher.view
    set_disk_fault(:slow(10s))
    for i, name in team {
      lines = List.filled_by(12, at => drawn_command(edit rng, start_view, at % 2 == 1))

      // `show` repeats the drags to its own client, which would count here as news.
      script = lines.map(line => if line == "show" { "cancel\n" } else { "{line}\n" }).join("")
      members[i].hear(write_bytes(name, script, 1s).bytes().utf8_lossy())
    }

    while members.any(member => member.replies.size < 12) {
      watcher.hear(listen("watcher"))
      for i, name in team {
        members[i].hear(listen(name))
        expect members[i].news.first_items(watcher.news.size) == watcher.news
      }
    }

    expect watcher.changes.size > 1
  })
}
