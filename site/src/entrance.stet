// The frame for someone who isn't signed in: what the app is for, beside a form.
import ./layout { Layout }

pub view EntranceLayout(children: view()) in Layout { <Entrance>children()</Entrance> }

pub view Entrance(children: view()) {
  <div class="entrance">
    <aside>
      <div class="words">
        <p class="name">"Expected " <em>"and"</em> " Found"</p>
        <p>
          "Before the boat leaves, tell us what you expect of the lodge. Afterward, tell us what you found. The difference shows us what to put right."
        </p>
      </div>
      <River/>
    </aside>
    <main class="stack">children()</main>
  </div>
}

// A canoe on the river at dusk.
view River() {
  <svg viewBox="0 0 800 360" preserveAspectRatio="xMidYMax slice" aria-hidden="true">
    <circle cx="560" cy="120" r="62" fill="#f0b556"/>
    <Canopy y={150} fill="#2f6b4f" shift={0}/>
    <Canopy y={195} fill="#1f543d" shift={-130}/>
    <rect y="225" width="800" height="135" fill="#0d2f25"/>
    <path
      d="M500 246h120M520 264h84M490 282h70M575 282h50M535 300h54M90 320h90M690 330h70"
      stroke="#f0b556"
      stroke-width="3"
      stroke-linecap="round"
      opacity="0.45"
    />
    <g fill="#e9dfc4">
      <path d="M190 274q100 12 210-4q-22 26-60 26h-100q-34 0-50-22z"/>
      <path d="M246 246q46-16 96 0zM254 246h3v32h-3zM331 246h3v32h-3z"/>
      <path d="M270 279q0-13 8-13t8 13zM300 279q0-13 8-13t8 13z"/>
      <circle cx="278" cy="260" r="5"/>
      <circle cx="308" cy="260" r="5"/>
    </g>
  </svg>
}

view Canopy(y: Int, fill: Literal, shift: Int) {
  <g fill={fill}>
    for i in 0..22 {
      <circle cx={shift + i * 46} cy={y + (i * i * 7) % 31} r={30 + (i * 11) % 19}/>
    }
    <rect y={y + 20} width="800" height="80"/>
  </g>
}
