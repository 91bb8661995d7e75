import icons { Icon }
import site
import ./session
import ./views/field { Field }

const config = site.Config { base: "./" }

view Page() {
  <div class="app">
    <header class="top">
      <Icon name={icons.wheat}/>
      <hgroup><h1>"Harvest Weights to Plots"</h1><p>{session.trial.name}</p></hgroup>
    </header>
    <main>
      if session.harvest is some(harvest) { <Field harvest={harvest}/> }
    </main>
  </div>
}
