// The screen that shows the loading calls, and steps through them.
import icons { Icon }
import ../call_wording
import ../rules/call { Call }
import ../rules/calls
import ../session
import ./door_view { DoorView }
import ./sheet { Sheet }

pub view CallsScreen() {
  live all = calls.loading_calls(session.current)

  <main class="calls-screen">
    <div class="rehearsal">
      if not @all.is_empty() { <Rehearsal all={@all}/> }
      <button class="primary" on.click={Window.print()}>
        <Icon name={icons.printer}/>"Print the calls"
      </button>
    </div>
    <div class="paper"><Sheet calls={@all}/></div>
  </main>
}

view Rehearsal(all: [Call]) {
  // Until a call is chosen, the whole load is shown.
  var chosen: Int? = none
  var is_playing = false

  // There may be fewer calls than there were, after an undo.
  live last_aboard = max(1, all.count(call => call is not :no_place(_)))
  live number = min(@chosen else @last_aboard, all.size)

  fn go_to(wanted: Int) { (@chosen, @is_playing) = (wanted, false) }

  fn play_or_pause() {
    if not @is_playing and @number >= @last_aboard { @chosen = 1 }
    @is_playing = not @is_playing
  }

  task play {
    run while @is_playing

    while @number < @last_aboard {
      await sleep(900ms)
      @chosen = @number + 1
    }

    @is_playing = false
  }

  call = all.get(@number - 1) else return

  <DoorView truck={session.current.load.truck} made={all[..@number]}/>
  <div class="transport">
    <button on.click={play_or_pause()}>
      if @is_playing { <Icon name={icons.pause}/>"Pause" } else { <Icon name={icons.play}/>"Play" }
    </button>
    <input
      type="range"
      aria-label="Call"
      min="1"
      max={all.size}
      value={@number}
      on.input={go_to(value)}
    />
    <button
      class="icon"
      aria-label="Previous call"
      disabled={@number <= 1}
      on.click={go_to(@number - 1)}
    >
      <Icon name={icons.chevron_left}/>
    </button>
    <button
      class="icon"
      aria-label="Next call"
      disabled={@number >= all.size}
      on.click={go_to(@number + 1)}
    >
      <Icon name={icons.chevron_right}/>
    </button>
  </div>
  <div class="now-calling">
    <small>"Call {@number} of {all.size}"</small>
    <b>{call_wording.subject(call)}</b>
    <p>{call_wording.directions(call, session.current.load, session.report.struts)}</p>
  </div>
}
