// Handles one connection: it answers each line, and passes on the news.
import net
import server/auth_throttle
import server/config
import server/listener
import ./protocol
import ./room
import ./sessions { Session }
import ./things { Name }

const max_line_size = 1024

pub const options: listener.Options = listener.Options {
  request_read_timeout: 30s,
  shutdown_timeout: 10s,
  files_per_connection: 0,
  memory_per_connection: 1 << 20,  // A connection may hold the text of the whole plan.
}

// Returns none, after saying why, unless the first line has an organizer's token.
fn sign_in(edit connection: listener.Connection, tokens: config.Tokens) -> Name? {
  connection.mark_idle()
  token = protocol.parse_hello(connection.read_line(max_line_size)) else {
    connection.send("error say-hello\n")
    return none
  }

  match auth_throttle.verify_token_text(connection.socket, token, tokens) {
    :valid(name) => return Name.of(name) else panic("main has checked the organizers' names")
    :invalid => connection.send("error bad-token\n")
    :try_later => connection.send("error try-later\n")
  }

  none
}

pub fn handle_connection(edit connection: listener.Connection, tokens: config.Tokens) {
  organizer = sign_in(edit connection, tokens) else return
  connection.idle_timeout = forever  // An organizer may only watch. TCP keepalive drops a dead one.
  var session = Session(organizer)
  connection.send("{session.news_and_plan()}ok {organizer}\n")
  loop {
    connection.send(session.news())
    connection.mark_idle()
    line = connection.read_line_or(max_line_size, room.news_added, () => session.has_news())
      else continue

    request = protocol.parse(line) catch protocol.BadLine(problem) {
      connection.send("error bad-line {problem.name}\n")

      // The client may be speaking another protocol, so its later lines mustn't run as commands.
      if problem is :unknown { return }
      continue
    }

    connection.flush()  // A change may have to wait its turn, and earlier replies shouldn't.
    answer = session.answer(edit connection, request)
    connection.send(answer)
  }
}

pub fn send_goodbye(socket: net.Conn, reason: listener.EndReason) {
  match reason {
    :full => _ = Net.write(socket, "bye full\n")
    :too_long => _ = Net.write(socket, "bye too-long\n")
    :draining => _ = Net.write(socket, "bye shutdown\n")
    :idle | :stopped(_) | :closed | :aborted => {}
  }
}
