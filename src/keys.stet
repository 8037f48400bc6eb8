// What each key does.
import extra/term_ui as ui
import extra/tui { Key }
import ./app { App, Mode, Move }
import ./game { Action }

type Command =
  | play(Move)
  | go_to(Mode)
  | toggle_pencil
  | same_crater
  | new_crater
  | ask_to_quit
  | quit
  | nothing

// The first row that matches applies. `fits` is whether the window has room for the screen. Without
// that, only quitting works, since she mustn't walk while the warning of heat is off the screen.
table command_for(fits: Bool, mode: Mode, key: Key) -> Command {
  _     | _                 | :char('q')       => :ask_to_quit
  _     | :quitting         | :char('y')       => :quit
  _     | :quitting         | _                => :go_to(:playing)
  false | _                 | _                => :nothing
  _     | :briefing(:rules) | :char('?')       => :go_to(:briefing(:pencil))
  _     | :briefing(_)      | _                => :go_to(:playing)
  _     | _                 | :char('1'..='9') => :go_to(:looking_ahead(digit_on(key)))
  _     | :looking_ahead(_) | _                => :go_to(:playing)
  _     | :playing          | :char('?')       => :go_to(:briefing(:rules))
  _     | :playing          | :char('p')       => :toggle_pencil
  _     | :playing          | :char('r')       => :same_crater
  _     | :playing          | :char('n')       => :new_crater
  _     | :playing          | _                => move_for(key).map(Command.play) else :nothing
}

table move_for(key: Key) -> Move? {
  :up or :char('w') or :char('k')    => :act(:walk(:north))
  :right or :char('d') or :char('l') => :act(:walk(:east))
  :down or :char('s') or :char('j')  => :act(:walk(:south))
  :left or :char('a') or :char('h')  => :act(:walk(:west))
  :char(' ') or :char('.')           => :act(:wait)
  :enter                             => :insist
  :char('t')                         => :wait_for_light
  else                               => none
}

fn digit_on(key: Key) -> Size {
  :char(digit) = key else panic("it's a digit's key")
  Int(digit) - Int('0')
}

pub fn without_caps(key: Key) -> Key {
  if key is :char(letter) { :char(letter.lower_ascii()) } else { key }
}

fn carry_out(edit app: App, command: Command) {
  match command {
    :play(move) => app.play(move)
    :go_to(mode) => app.mode = mode
    :toggle_pencil => app.shows_pencil = not app.shows_pencil
    :same_crater => app.restart(app.seed)
    :new_crater => app.restart(none)
    :ask_to_quit => if app.is_under_way() { app.mode = :quitting } else { ui.quit() }
    :quit => {
      ui.quit()
      app.mode = :playing
    }
    :nothing => {}
  }
}

// The step or the single wait that a key stands for.
spec fn action_for(key: Key) -> Action? {
  if move_for(key) is some(:act(action)) { action } else { none }
}

// Carries out the key's command. The claims are the rules that the tables above have to keep.
pub fn press(edit app: App, key: Key, fits: Bool) {
  spec before = old app

  // A game in progress ends only at a y that comes straight after a q, whatever the window. So no
  // key both asks and answers, and holding one can't end a game.
  claim if before.is_under_way() and (key != :char('y') or before.mode != :quitting) {
    ui.quit never called
  }

  claim if app.mode == :quitting { key == :char('q') }

  // Only a key that walks or waits can change it, or Enter after a stop, and only while the map
  // and its warning are shown.
  spec insists = key == :enter and before.stop is not none
  claim if before.is_under_way() and action_for(key) is none and key != :char('t') and not insists {
    app.game == before.game
  }

  claim if not fits or before.mode != :playing { app.game == before.game }

  // A t waits just when the map is in play and the last key wasn't t, so holding it waits once.
  spec waits_long = key == :char('t') and fits and before.mode == :playing and not before.follows_t
  claim app.follows_t == (key == :char('t'))
  claim App.wait_for_light.calls.size == if waits_long { 1 } else { 0 }
  claim if key == :char('t') and not waits_long { app.game == before.game }

  // Neither p nor a digit changes the game, even once it's over, or what counts as a repeat.
  claim if key is :char('p' | '1'..='9') {
    app.game == before.game and app.last_action == before.last_action and app.stop is none
  }

  // Only p on the map turns the pencil on or off, so it stays as it's set through r and n.
  claim (app.shows_pencil != before.shows_pencil)
    == (key == :char('p') and fits and before.mode == :playing)

  // No key burns her until the turn has been shown, and no key counts as showing it.
  claim if app.game.injuries > before.game.injuries and app.game.report.injury == :burn {
    before.shown_time == before.game.memory.time
  }

  // A t can play many turns, but hurts her at most once, and only if its first had been shown.
  claim if key == :char('t') {
    app.game.injuries <= before.game.injuries + if before.is_shown() { 1 } else { 0 }
  }

  claim app.shown_time is none or app.shown_time == before.shown_time

  // A crater is slow to make, so no key makes another until the last one has been shown.
  claim if before.restarts > 0 and before.shown_time is none { App.new never called }
  claim App.new.calls.size <= 1 and app.restarts >= before.restarts
  claim if App.new called { app.restarts > 0 and app.shown_time is none }

  // A key that's held never burns her.
  claim if action_for(key) is some(action) {
    app.last_action == action
      and if before.last_action == action and app.game != before.game {
        app.game.report.injury != :burn
      }
  }

  // Nor does it make her fall where her map had a dam.
  claim if action_for(key) is some(action)
      and before.last_action == action
      and app.game != before.game
      and before.game.memory.sightings[app.game.position].ground is some(mapped) {
    mapped.crust < 2 or app.game.report.injury != :fall
  }

  // Nor can a held Enter insist twice, since a stop lasts one key, unless Enter came too soon.
  claim app.stop is none
    or app.stop?.action == action_for(key)
    or (insists and not before.is_shown() and app.stop == before.stop and app.game == before.game)

  command = command_for(fits, app.mode, key)
  if command is not :play(_) { app.skip(move_for(key)) }
  carry_out(edit app, command)
}
