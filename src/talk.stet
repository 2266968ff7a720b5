// Handles one connection: it answers each line, and passes on the news.
import net
import shared_state
import server/auth_throttle
import server/config
import server/listener
import ./changes
import ./layout { Change }
import ./protocol { Request }
import ./room { Shared }
import ./things { Name }
import ./wording

const max_line_size = 1024

pub const options: listener.Options = listener.Options {
  request_read_timeout: 30s,
  shutdown_timeout: 10s,
  files_per_connection: 0,
  memory_per_connection: 1 << 20,  // A connection may hold the text of the whole plan.
}

// Returns none, after saying why, unless the first line has an organizer's token.
fn sign_in(edit connection: listener.Connection, tokens: config.Tokens) -> Name? {
  connection.mark_idle()
  token = protocol.parse_hello(connection.read_line(max_line_size)) else {
    connection.send("error say-hello\n")
    return none
  }

  match auth_throttle.verify_token_text(connection.socket, token, tokens) {
    :valid(name) => return Name.of(name) else panic("main has checked the organizers' names")
    :invalid => connection.send("error bad-token\n")
    :try_later => connection.send("error try-later\n")
  }

  none
}

pub fn handle_connection(edit connection: listener.Connection, tokens: config.Tokens) {
  organizer = sign_in(edit connection, tokens) else return
  connection.idle_timeout = forever  // An organizer may only watch. TCP keepalive drops a dead one.
  var session = Session { organizer }
  session.send_plan(edit connection)
  connection.send("ok {organizer}\n")
  loop {
    session.send_news(edit connection)
    connection.mark_idle()
    place = session.place_in_feed
    line = connection.read_line_or(
      max_line_size,
      room.news_added,
      () => shared_state.read(Shared, hall => hall.feed_end > place),
    ) else continue

    request = protocol.parse(line) catch protocol.BadLine(problem) {
      connection.send("error bad-line {problem.name}\n")

      // The client may be speaking another protocol, so its later lines mustn't run as commands.
      if problem is :unknown { return }
      continue
    }

    // A reply comes after the news that its request caused.
    reply = session.answer(edit connection, request)
    session.send_news(edit connection)
    connection.send("{reply}\n")
  }
}

type Session { organizer: Name, place_in_feed: Int = 0 }

fn Session.answer(edit self, edit connection: listener.Connection, request: Request) -> Text {
  match request {
    :show => {
      @send_news(edit connection)
      @send_plan(edit connection)
      "ok"
    }
    :change(change) => @make_change(edit connection, change)
  }
}

fn Session.make_change(self, edit connection: listener.Connection, change: Change) -> Text {
  connection.flush()
  match changes.make(change, @organizer) {
    :saved(revision) => "ok {revision}"
    :refused(refusal) => "error {wording.refusal_words(refusal)}"
    :not_saved => "error not-saved"
    :maybe_saved => "error maybe-saved"
  }
}

fn Session.send_plan(edit self, edit connection: listener.Connection) {
  (latest, feed_end) = shared_state.read(Shared, hall => (hall.survey, hall.feed_end))
  @place_in_feed = feed_end
  connection.send(wording.whole_plan(latest))
}

fn Session.send_news(edit self, edit connection: listener.Connection) {
  place = @place_in_feed
  (found, feed_end) = shared_state.read(Shared, hall => (hall.news_since(place), hall.feed_end))
  news = found else return @send_plan(edit connection)
  @place_in_feed = feed_end
  connection.send(news)
}

pub fn send_goodbye(socket: net.Conn, reason: listener.EndReason) {
  match reason {
    :full => _ = Net.write(socket, "bye full\n")
    :too_long => _ = Net.write(socket, "bye too-long\n")
    :draining => _ = Net.write(socket, "bye shutdown\n")
    :idle | :stopped(_) | :closed | :aborted => {}
  }
}
