import icons { Icon }
import widgets/dialog
import widgets/toasts
import widgets/tooltips
import ./club_chart { ClubChart }
import ./commands
import ./cue_sheet { CueSheet }
import ./desk
import ./evidence_panel { EvidencePanel }
import ./fact_list { FactList }
import ./fixtures { Fixtures }
import ./ground_chart { GroundChart }
import ./help { Help }
import ./scoreboard { Scoreboard }
import ./season_chart { SeasonChart }

view Page() {
  <div class="booth dark" on.keydown={commands.press(event)}>
    <header class="masthead">
      <hgroup>
        <h1>"Facts for the Commentator"</h1>
        <p>"Click a chart to find something to say"</p>
      </hgroup>
      <Fixtures/>
      <div class="row tools">
        <CueSheet on.key={commands.press_goal_key(value)}/>
        <button class="ghost icon" aria-label="Help" data-tip="How it works" on.click={help.open()}>
          <Icon name={icons.info}/>
        </button>
      </div>
    </header>
    <main>
      <div class="charts">
        <ClubChart side={:team}/>
        <ClubChart side={:opponent}/>
        <GroundChart/>
        <SeasonChart/>
      </div>
      <div class="findings" class.with-match={desk.open_match is not none}>
        if desk.open_match is some(open) { <Scoreboard open={open}/> }
        <FactList/>
        <EvidencePanel/>
      </div>
    </main>
    <Help><commands.KeyList/></Help>
    <dialog.ConfirmDialog/>
    <tooltips.Tooltips/>
    <toasts.ToastList/>
  </div>
}
