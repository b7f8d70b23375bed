// What the round asks for, and what the choir would score against it as it sounds now.
import icons { Icon }
import ./diagram { Diagram }
import ./judge { Tally, clash_cost, request_bonus }
import ./music { Layer }
import ./patterns { Pattern, explain }
import ./search { can_be_sung }

// `replaced` is the listed pattern, if the request is a stand-in for it.
pub view RequestCard(tally: Tally, recorded: [Layer], replaced: Pattern?, is_eased: Bool) {
  live request = tally.request
  live pattern = @request.pattern
  live is_singable = can_be_sung(@request, recorded)

  <section class="request" class.met={tally.is_met()} aria-label="The request">
    <Diagram pattern={@pattern}/>
    <hgroup>
      <p class="eyebrow">"The request"</p>
      <h2>{@pattern.title}</h2>
      if replaced is some(listed) { <p class="stand-in">"In place of {listed.title}"</p> }
      <p class="rule">{explain(@pattern)}</p>
    </hgroup>
    <div class="progress">
      <span class="pips" aria-hidden="true">
        for pip in 0..max(tally.request.goal, tally.combinations) {
          <i class.lit={pip < tally.combinations}></i>
        }
      </span>
      <div class="count">
        <strong id="progress" role="status">
          if tally.is_met() { <Icon name={icons.check}/> }
          "{tally.combinations} sung, {tally.request.goal} asked for"
        </strong>
        if is_eased { <span class="eased">"Eased"</span> }
      </div>
      if not @is_singable {
        <p class="unsingable">"No cards can meet this as the choir stands."</p>
      }
    </div>
  </section>
}

pub view Reckoning(tally: Tally) {
  <dl class="reckoning">
    <div>
      <dt>
        "{tally.combinations.with_noun("combination", "combinations")} × {tally.request.pattern.points}"
      </dt>
      <dd>"{tally.earned()}"</dd>
    </div>
    <div class.won={tally.is_met()}>
      <dt>
        if tally.is_met() { "Request met" } else { "Meet the request for {request_bonus}" }
      </dt>
      <dd>"{tally.bonus()}"</dd>
    </div>
    <div class.lost={tally.clashes > 0}>
      <dt>"{tally.clashes.with_noun("clash", "clashes")} × −{clash_cost}"</dt>
      <dd>
        if tally.clashes > 0 { "−{tally.penalty()}" } else { "0" }
      </dd>
    </div>
    <div class="sum">
      <dt>
        "This round"
        if tally.penalty() > tally.earned() + tally.bonus() { <small>" (never below 0)"</small> }
      </dt>
      <dd>"{tally.points()}"</dd>
    </div>
  </dl>
}
