// TOKENS=name:token,… groundplan --listen HOST:PORT [--data DIR]
//
// A server on which organizers lay out one festival field together. README.md has the protocol.
import cli
import net
import semaphore
import system
import tasks
import server/config
import server/listener
import server/saved_state
import ./changes
import ./previews
import ./room
import ./safety { SafeLayout }
import ./state { database }
import ./survey { Survey }
import ./talk
import ./things { Name }
import ./wording

data Options is cli.Cli {
  listen: net.Address,  // where organizers connect
  data: cli.File?,      // the folder that holds the plan (data by default)
}

fn read_tokens() -> config.Tokens {
  tokens = config.tokens_from_env("TOKENS")
  if tokens.names().any(name => Name.of(name) is none) {
    fail config.exit_error(2, "each name in TOKENS has to be 1 to 32 of a-z, 0-9, - and _")
  }

  tokens
}

// The store tests what it reads for overlaps and edges, but not for safety.
fn read_plan() -> SafeLayout {
  claim if succeeds { safety.is_safe_but_for_the_limit(result.layout) }

  plan = database.state().plan
  safety.check_all_but_the_limit(plan.layout) catch refusal {
    fail config.exit_error(1, "the saved plan isn't safe: {wording.refusal_words(refusal)}")
  }

  plan
}

// Such a plan still opens, since only a running server can mend it.
fn warn_if_over_the_limit(saved: Survey) {
  layout = saved.layout()
  limit = layout.clear_limit else return
  safety.check_limit(layout, saved.knowledge_of(layout)) catch refusal {
    Log.line("the saved plan is over its limit of {limit} s: {wording.refusal_words(refusal)}")
  }
}

fn serve(address: net.Address, tokens: config.Tokens) {
  has_listened = listener.serve(
    address.host,
    address.port,
    talk.options,
    port => Console.line("listening on {address.line_with_port(port)}"),
    connection => talk.handle_connection(edit connection, tokens),
    talk.send_goodbye,
    background: () => { _ = tasks.all(changes.announce_all, previews.announce_all) },
  )
  if not has_listened { tasks.quit(1) }
}

fn main() {
  system.private_file_modes()
  options = cli.read<Options>("groundplan")
  tokens = read_tokens()
  data: Path = options.data?.path() else "data"
  with saved_state.Store = database.open_in(data, saved_state.Options {}) {
    first_survey = survey.of(read_plan())
    warn_if_over_the_limit(first_survey)
    with room.Shared = room.new(first_survey), changes.Turn = semaphore.Semaphore.new(1) {
      database.upkeep().run(() => serve(options.listen, tokens))
    }
  }
}
