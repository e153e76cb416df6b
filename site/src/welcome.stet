// What a visitor sees: what the app is for, and the way in.
import router
import ./sign_in { SignInForm }

pub view Welcome() {
  <main class="welcome">
    <div class="stack">
      <OpenBoxDrawing/>
      <h1>"Last Box to Close"</h1>
      <p>
        "Everyone says how long they need their things. You get a day to seal each box, a day to open it, and the name of the one thing that's holding it up."
      </p>
      if router.segments().first() == "join" {
        <div class="alert primary">
          "You've been invited to a move. Sign in or create an account to join it."
        </div>
      }
    </div>
    <SignInForm/>
  </main>
}

// A box that can't be closed, because of a teddy bear.
pub view OpenBoxDrawing() {
  <svg class="drawing" viewBox="0 0 200 150" aria-hidden="true">
    <ellipse cx="100" cy="141" rx="78" ry="6" fill="#00000018"/>
    <path d="M42 68 54 52h92l12 16z" fill="#8d6035"/>
    <g fill="#c2562b">
      <circle cx="79" cy="20" r="11"/>
      <circle cx="121" cy="20" r="11"/>
      <circle cx="100" cy="43" r="28"/>
    </g>
    <g fill="#f6d9b8">
      <circle cx="78" cy="19" r="5"/>
      <circle cx="122" cy="19" r="5"/>
      <ellipse cx="100" cy="53" rx="12" ry="9"/>
    </g>
    <g fill="#35230f">
      <circle cx="89" cy="39" r="2.6"/>
      <circle cx="111" cy="39" r="2.6"/>
      <ellipse cx="100" cy="50" rx="4" ry="3"/>
    </g>
    <path d="M42 68h116v72H42z" fill="#d3a469"/>
    <path d="M42 68 8 50l14-13 32 15zM158 68l34-18-14-13-32 15z" fill="#e6c08c"/>
    <path d="M42 68h116l9 22H33z" fill="#ebca9b"/>
    <g fill="#c2562b">
      <ellipse cx="72" cy="69" rx="9" ry="7"/>
      <ellipse cx="128" cy="69" rx="9" ry="7"/>
    </g>
    <rect x="54" y="104" width="46" height="24" rx="2" fill="#fffaf0"/>
    <path
      d="M61 112h32M61 120h20M130 128v-18m-5 6 5-6 5 6M144 128v-18m-5 6 5-6 5 6"
      fill="none"
      stroke="#6b4722"
      stroke-width="2.4"
      stroke-linecap="round"
    />
  </svg>
}
