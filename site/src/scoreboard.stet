// The open match's score, and the buttons that keep it.
import icons { Icon }
import ./desk
import ./league { Club }
import ./matchday { Call, End, Match, Stage }

pub view Scoreboard(open: Match) {
  <section class="panel scoreboard" aria-label="Scoreboard">
    <span class="stage" class.in-play={open.stage is :in_play(_)}>{open.stage.title()}</span>
    <div class="sides">
      <Side open={open} end={:home} club={open.fixture.home}/>
      <output aria-label="Score">{open.score()?.words() else "v"}</output>
      <Side open={open} end={:away} club={open.fixture.away}/>
    </div>
    <button
      class="whistle"
      class.primary={open.stage == :before_kick_off}
      on.click={desk.call(whistle(open.stage).1)}
    >
      {whistle(open.stage).0}
    </button>
  </section>
}

table whistle(stage: Stage) -> (Str, Call) {
  :before_kick_off => ("Kick off", :kick_off)
  :in_play(_)      => ("Full time", :full_time)
  :full_time(_)    => ("Resume", :resume)
}

view Side(open: Match, end: End, club: Club) {
  <div class="club {end.name}">
    <b style.border-color={club.color}>{club.title}</b>
    <GoalButton open={open} call={:take_back(end)} label="Take back a goal for {club.title}">
      <Icon name={icons.minus}/>
    </GoalButton>
    <GoalButton open={open} call={:goal(end)} label="Add a goal for {club.title}">
      <Icon name={icons.plus}/>
    </GoalButton>
  </div>
}

view GoalButton(open: Match, call: Call, label: Str, children: view()) {
  <button
    class="icon"
    aria-label={label}
    data-tip={label}
    disabled={open.after(call) == open}
    on.click={desk.call(call)}
  >
    children()
  </button>
}
