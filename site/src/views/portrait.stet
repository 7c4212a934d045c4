// Cameos of the court, each in a circle of radius 50 around the origin.
import ../rules/court { Courtier }

pub type Mood = calm | suspicious

table backdrop(courtier: Courtier) -> Literal {
  :duke     => "#6f4a9c"
  :captain  => "#5d84b0"
  :maid     => "#d98f9a"
  :page     => "#e0a73e"
  :cook     => "#cf6b3c"
  :dowager  => "#3f9690"
  :chaplain => "#93a15a"
  :count    => "#93303a"
}

table coat(courtier: Courtier) -> Literal {
  :duke     => "#fbf6ea"
  :captain  => "#22345c"
  :maid     => "#33303a"
  :page     => "#3b7550"
  :cook     => "#f3ede0"
  :dowager  => "#4d2a55"
  :chaplain => "#56402d"
  :count    => "#1b181f"
}

table complexion(courtier: Courtier) -> Literal {
  :duke or :chaplain => "#eebf9c"
  :captain or :page  => "#d29a6e"
  :maid              => "#b97c54"
  :cook              => "#8f5d3e"
  :dowager or :count => "#f1dcc8"
}

const shoulders = "M-35 35.7Q-30 21 0 21Q30 21 35 35.7A50 50 0 0 1 -35 35.7Z"

// A cameo by itself, for use among HTML.
pub view Portrait(courtier: Courtier, mood: Mood = :calm, ...svg) {
  <svg viewBox="-52 -52 104 104" aria-hidden="true" ...>
    <Cameo courtier={courtier} mood={mood}/>
  </svg>
}

pub view Cameo(courtier: Courtier, mood: Mood = :calm) {
  <circle r="50" fill={backdrop(courtier)}/>
  <path d={shoulders} fill={coat(courtier)}/>
  <Head skin={complexion(courtier)} mood={mood}/>
  match courtier {
    :duke => <Duke/>
    :captain => <Captain/>
    :maid => <Maid/>
    :page => <PageBoy/>
    :cook => <Cook/>
    :dowager => <Dowager/>
    :chaplain => <Chaplain/>
    :count => <Count/>
  }
  <circle r="50" fill="none" stroke="#2d2218" stroke-width="4"/>
}

view Head(skin: Literal, mood: Mood) {
  <path d="M-7 15H7V26Q0 32 -7 26Z" fill={skin}/>
  <ellipse cy="1" rx="19" ry="22" fill={skin}/>
  <path d="M-13 8h0M13 8h0" stroke="#d0504030" stroke-width="8" stroke-linecap="round"/>
  <g fill="none" stroke="#2d2218" stroke-width="1.6" stroke-linecap="round">
    <path d="M-8 0v1M8 0v1" stroke-width="3.6"/>
    <path d="M0 2l2 6h-3" stroke-opacity="0.45"/>
    match mood {
      :calm => <path d="M-12 -5q4 -3 8 -1M12 -5q-4 -3 -8 -1M-5 14q5 4 10 0"/>
      :suspicious => <path d="M-13 -5l9 3M4 -7q5 -7 10 -1M-5 16q4 -3 10 -1"/>
    }
  </g>
}

view Duke() {
  <path d="M-20 6Q-25 -14 -15 -17H15Q25 -14 20 6Q17 -8 13 -12H-13Q-17 -8 -20 6Z" fill="#ddd8d0"/>
  <path d="M-19 7Q-18 30 0 35Q18 30 19 7Q12 21 0 19Q-12 21 -19 7Z" fill="#ddd8d0"/>
  <path d="M-19 -13L-23 -37L-11 -26L0 -42L11 -26L23 -37L19 -13Z" fill="#efc454"/>
  <circle cy="-20" r="3" fill="#a32f36"/>
  <path d="M-24 33v4M-13 39v4M13 39v4M24 33v4" stroke="#2d2218" stroke-width="2"/>
}

view Captain() {
  <path d="M0 -34Q8 -50 26 -36Q12 -38 7 -28Z" fill="#c23b3b"/>
  <path
    d="M-32 -15Q-24 -10 -20 -16Q-18 -35 0 -36Q18 -35 20 -16Q24 -10 32 -15Q20 -2 0 -13Q-20 -2 -32 -15Z"
    fill="#d9dee5"
  />
  <path d="M0 9Q-10 6 -19 14Q-8 17 0 12Q8 17 19 14Q10 6 0 9Z" fill="#4a2f1c"/>
  <path d="M-22 26L12 47" stroke="#efc454" stroke-width="5"/>
}

view Maid() {
  <path d="M-21 12Q-27 -22 0 -23Q27 -22 21 12Q18 -8 0 -14Q-18 -8 -21 12Z" fill="#2b1c16"/>
  <path
    d="M-25 -11Q-28 -36 0 -36Q28 -36 25 -11Q20 -11 18 -16Q12 -14 9 -20Q0 -15 -9 -20Q-12 -14 -18 -16Q-20 -11 -25 -11Z"
    fill="#fffaf0"
  />
  <path d="M-8 24L0 31L8 24L16 26L14 47Q0 51 -14 47L-16 26Z" fill="#fffaf0"/>
}

view PageBoy() {
  <path d="M-23 13Q-27 -22 0 -23Q27 -22 23 13H17V-10H-17V13Z" fill="#8a4423"/>
  <path d="M4 -26Q14 -46 31 -36Q20 -34 12 -22Z" fill="#fffaf0"/>
  <ellipse cx="-2" cy="-22" rx="25" ry="9" fill="#3b7550" transform="rotate(-8)"/>
  <path d="M0 36v0M0 43v0" stroke="#efc454" stroke-width="4" stroke-linecap="round"/>
}

view Cook() {
  <path d="M-20 4Q-25 -14 -16 -16H16Q25 -14 20 4Q17 -8 13 -12H-13Q-17 -8 -20 4Z" fill="#3a322f"/>
  <path
    d="M-18 -12V-23A10 10 0 1 1 -11 -39A13 11 0 0 1 11 -39A10 10 0 1 1 18 -23V-12Z"
    fill="#fffaf0"
  />
  <path d="M-14 23Q0 31 14 23L4 33L8 43L0 37L-8 43L-4 33Z" fill="#a32f36"/>
}

view Dowager() {
  <path
    d="M-19 2Q-33 -8 -24 -20Q-26 -34 -12 -35Q0 -52 12 -35Q26 -34 24 -20Q33 -8 19 2Q16 -13 0 -15Q-16 -13 -19 2Z"
    fill="#e9e6f0"
  />
  <circle cx="14" cy="-28" r="4" fill="#a32f36"/>
  <path d="M14 2a6 6 0 1 0 0 .1L22 34" fill="none" stroke="#c39a3c" stroke-width="1.6"/>
  <path
    d="M-15 27Q0 47 15 27"
    fill="none"
    stroke="#fffaf0"
    stroke-width="4"
    stroke-dasharray="0 5"
    stroke-linecap="round"
  />
}

view Chaplain() {
  <path
    d="M-19 5Q-26 -10 -15 -17Q0 -11 15 -17Q26 -10 19 5Q17 -7 13 -11Q0 -7 -13 -11Q-17 -7 -19 5Z"
    fill="#7d6a58"
  />
  <path d="M-25 19Q0 34 25 19Q22 34 0 35Q-22 34 -25 19Z" fill="#6e553c"/>
  <path d="M0 35v12M-4 39h8" stroke="#efc454" stroke-width="2.4"/>
}

view Count() {
  <path d="M-31 8L-4 30L-26 30ZM31 8L4 30L26 30Z" fill="#1b181f"/>
  <path d="M-19 3Q-25 -27 0 -27Q25 -27 19 3L15 -14Q6 -17 0 -9Q-6 -17 -15 -14Z" fill="#1b181f"/>
  <path d="M-5 19H5L0 32Z" fill="#1b181f"/>
  <path d="M-15 7Q-12 14 0 10Q12 14 15 7" fill="none" stroke="#1b181f" stroke-width="2"/>
}

// You, with a quill behind your ear.
pub view Clerk() {
  <circle r="50" fill="#f5ecd7"/>
  <path d={shoulders} fill="#2f4d7a"/>
  <Head skin="#dba981" mood={:calm}/>
  <path
    d="M-20 3Q-28 -26 -4 -26Q8 -33 13 -23Q26 -18 20 3Q16 -8 10 -14Q0 -6 -15 -11Z"
    fill="#5b3a22"
  />
  <path d="M18 4Q18 -24 36 -30Q35 -10 18 4Z" fill="#a32f36"/>
  <circle r="50" fill="none" stroke="#e6bd63" stroke-width="9"/>
}
