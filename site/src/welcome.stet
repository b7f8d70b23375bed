// The first screen.
import ./choir { Choir }
import ./deals

pub view Welcome() {
  <main class="welcome">
    <hgroup>
      <p class="eyebrow">"A card game that sings"</p>
      <h1>"A Choir of Past Hands"</h1>
      <p class="lead">
        "Every hand you play keeps singing, and helps or spoils the hands that follow."
      </p>
    </hgroup>
    <Choir game={none} voices={[]}/>
    <div class="row">
      <button class="primary" on.click={await deals.start_at_random()}>"Begin"</button>
      <button on.click={await deals.start_daily()}>"Today's deal"</button>
    </div>
    <ol class="steps">
      <li>
        <h2>"Place four notes"</h2>"Each of six rounds deals you cards for a loop of eight beats."
      </li>
      <li>
        <h2>"Meet the request"</h2>
        "Old notes and new are judged together. Notes a step apart clash."
      </li>
      <li><h2>"Leave with a song"</h2>"What you record, the choir repeats. Turn your sound on."</li>
    </ol>
  </main>
}
