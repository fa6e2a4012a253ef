// An animal's photo, or else a drawing, so that one who has no photo yet still catches the eye.
import ../../share/pet { Face }

// Visitors get the released photo, and the team gets the one that it's working on.
pub view Portrait(face: Face, is_public: Bool = false, ...div) {
  <div class="portrait" ...>
    match face.photo_id {
      none => <Drawing face={face}/>
      some(photo) if is_public => <img
        src="/photos/{face.id}?v={photo}"
        alt={face.name}
        loading="lazy"
      />
      some(photo) => <img src="/team/photos/{face.id}?v={photo}" alt={face.name} loading="lazy"/>
    }
  </div>
}

// The name picks the backdrop and the markings, so two brown dogs rarely look the same.
view Drawing(face: Face) {
  live look = face.name.bytes.sum(byte => Int(byte))
  live has_patch = @look / 6 % 2 == 0

  <svg
    class="coat-{face.coat.name} backdrop-{@look % 6}"
    viewBox="24 0 152 200"
    preserveAspectRatio="xMidYMax meet"
    role="img"
    aria-label="A drawing of {face.name}"
  >
    <circle class="halo" cx="100" cy="112" r="88"/>
    match face.species {
      :dog => <Dog has_patch={@has_patch} has_floppy_ears={@look % 5 < 3}/>
      :cat => <Cat has_stripes={@has_patch}/>
      :rabbit => <Rabbit has_patch={@has_patch}/>
      :small_pet => <SmallPet has_patch={@has_patch}/>
    }
  </svg>
}

view Dog(has_patch: Bool, has_floppy_ears: Bool) {
  <Shoulders/>
  <path class="collar" d="M62 146q38 26 76 0l3 11q-41 28-82 0z"/>
  if not has_floppy_ears {
    <path class="shade" d="M56 88q-14-34-4-56q26 8 40 32zM144 88q14-34 4-56q-26 8-40 32z"/>
    <path class="pink" d="M62 72q-6-16-4-28q12 6 20 18zM138 72q6-16 4-28q-12 6-20 18z"/>
  }
  <rect class="fur" x="53" y="54" width="94" height="102" rx="46"/>
  if has_patch { <ellipse class="shade" cx="122" cy="95" rx="16" ry="18"/> }
  if has_floppy_ears {
    <path
      class="shade"
      d="M74 58q-30-6-40 38q-4 30 14 30q14-2 16-32zM126 58q30-6 40 38q4 30-14 30q-14-2-16-32z"
    />
  }
  <path class="pale" d="M95 62h10l5 42q20 8 18 28q-4 22-28 22t-28-22q-2-20 18-28z"/>
  <Eyes y={96} apart={21}/>
  <path class="pink" d="M92 135h16v8a8 8 0 0 1-16 0z"/>
  <path class="ink" d="M89 115q11-7 22 0q0 10-11 13q-11-3-11-13z"/>
  <path class="line" d="M100 126v5q-7 9-16 1M100 131q7 9 16 1"/>
}

view Cat(has_stripes: Bool) {
  <Shoulders/>
  <path class="shade" d="M50 98q-8-34 0-60q24 8 42 30zM150 98q8-34 0-60q-24 8-42 30z"/>
  <path class="pink" d="M57 80q-3-16-1-29q12 6 22 18zM143 80q3-16 1-29q-12 6-22 18z"/>
  <ellipse class="fur" cx="100" cy="110" rx="56" ry="48"/>
  if has_stripes {
    <path class="stripes" d="M100 66v17M87 68l2 12M113 68l-2 12M48 106l11 2M152 106l-11 2"/>
  }
  <ellipse class="pale" cx="100" cy="134" rx="25" ry="20"/>
  <Eyes y={106} apart={23}/>
  <Nose y={121}/>
  <path class="whiskers" d="M72 128l-36-5M72 134l-34 7M128 128l36-5M128 134l34 7"/>
}

view Rabbit(has_patch: Bool) {
  <Shoulders/>
  <path class="shade" d="M72 92q-22-50-4-72q26 8 28 68zM128 92q30-42 14-68q-28 4-38 64z"/>
  <path class="pink" d="M78 82q-13-32-7-48q13 10 16 48zM123 82q19-28 15-45q-15 9-24 45z"/>
  <path class="fur" d="M100 74q36 0 46 48q2 40-46 40t-46-40q10-48 46-48z"/>
  if has_patch { <ellipse class="shade" cx="78" cy="115" rx="14" ry="17"/> }
  <ellipse class="pale" cx="100" cy="141" rx="23" ry="18"/>
  <Eyes y={116} apart={22}/>
  <Nose y={129}/>
  <path class="whiskers" d="M74 136l-30-4M74 142l-28 7M126 136l30-4M126 142l28 7"/>
}

view SmallPet(has_patch: Bool) {
  <path class="shade" d="M40 90a18 18 0 1 1 30-12zM160 90a18 18 0 1 0-30-12z"/>
  <path class="fur" d="M100 62q66 0 70 88q0 34-8 50h-124q-8-16-8-50q4-88 70-88z"/>
  if has_patch { <ellipse class="shade" cx="130" cy="112" rx="22" ry="26"/> }
  <path class="pale" d="M93 63h14q2 52 20 74q14 30 10 63h-74q-4-33 10-63q18-22 20-74z"/>
  <Eyes y={114} apart={29}/>
  <Nose y={132}/>
  <path class="whiskers" d="M74 140l-34-5M74 146l-32 8M126 140l34-5M126 146l32 8"/>
}

view Shoulders() {
  <path class="shade" d="M48 200q0-66 52-66t52 66z"/>
  <path class="pale" d="M78 200q0-44 22-44t22 44z"/>
}

view Eyes(y: Int, apart: Int) {
  for x in [100 - apart, 100 + apart] {
    <circle class="eye" cx={x} cy={y} r="6.5"/>
    <circle fill="white" cx={x + 2} cy={y - 2} r="2"/>
  }
}

view Nose(y: Int) {
  <g transform="translate(100 {y})">
    <path class="pink" d="M-7 0q7-3 14 0q-2 7-7 8q-5-1-7-8z"/>
    <path class="line" d="M0 8v4q-5 7-11 2M0 12q5 7 11 2"/>
  </g>
}
