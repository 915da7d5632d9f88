// Whose Page Is That: a puzzle in which you give a band its scattered pages back.
import ./views/bandstand { Bandstand }
import ./views/desk { Desk }
import ./views/podium { Podium }

view Page() {
  <main>
    <header><h1>"Whose Page Is That"</h1></header>
    <Bandstand/>
    <Podium/>
    <div class="workspace">
      <Desk/>
    </div>
  </main>
}
