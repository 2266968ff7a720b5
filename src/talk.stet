// Handles one connection: it reads each line, and sends the reply.
import error
import net
import server/auth_throttle
import server/config
import server/listener
import server/rules
import ./layout { Change }
import ./protocol
import ./refusal { Refusal }
import ./state { database }
import ./survey
import ./things { Name }
import ./wording

const max_line_size = 1024

pub const options: listener.Options = listener.Options {
  request_read_timeout: 30s,
  shutdown_timeout: 10s,
  files_per_connection: 0,
  memory_per_connection: 1 << 20,  // A connection may hold the text of the whole plan.
}

// Returns none, after saying why, unless the first line has an organizer's token.
fn sign_in(edit connection: listener.Connection, tokens: config.Tokens) -> Name? {
  connection.mark_idle()
  token = protocol.parse_hello(connection.read_line(max_line_size)) else {
    connection.send("error say-hello\n")
    return none
  }

  match auth_throttle.verify_token_text(connection.socket, token, tokens) {
    :valid(name) => return Name.of(name) else panic("main has checked the organizers' names")
    :invalid => connection.send("error bad-token\n")
    :try_later => connection.send("error try-later\n")
  }

  none
}

pub fn handle_connection(edit connection: listener.Connection, tokens: config.Tokens) {
  organizer = sign_in(edit connection, tokens) else return
  connection.send("ok {organizer}\n")
  loop {
    connection.mark_idle()
    request = protocol.parse(connection.read_line(max_line_size)) catch protocol.BadLine(problem) {
      connection.send("error bad-line {problem.name}\n")

      // The client may be speaking another protocol, so its later lines mustn't run as commands.
      if problem is :unknown { return }
      continue
    }

    connection.send(match request {
      :show => wording.whole_plan(survey.of(database.state().plan)) + "ok\n"
      :change(change) => make_change(change, organizer)
    })
  }
}

// Returns the reply, once the change is on disk. The store runs changes one after another, so each
// is judged together with all that came before it, and not against what its author happened to see.
fn make_change(change: Change, organizer: Name) -> Text {
  revision = database.change(
    rules.no_caller(),
    (state, _) => state.plan.apply(change, organizer),
  ) catch e {
    match e {
      Refusal(refusal) => return "error {wording.refusal_words(refusal)}\n"
      error.Error(failure) => {
        Log.line("can't save a change: {failure}")
        return if failure.had_no_effect() { "error not-saved\n" } else { "error maybe-saved\n" }
      }
    }
  }

  "ok {revision}\n"
}

pub fn send_goodbye(socket: net.Conn, reason: listener.EndReason) {
  match reason {
    :full => _ = Net.write(socket, "bye full\n")
    :too_long => _ = Net.write(socket, "bye too-long\n")
    :draining => _ = Net.write(socket, "bye shutdown\n")
    :idle | :stopped(_) | :closed | :aborted => {}
  }
}
