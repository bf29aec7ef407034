// The twelve chords that the organ can make, lit up as the player finds them.
import ../rules/chords { Chord }
import ../state/progress

pub view ChordBook() {
  <section class="book">
    <header>
      <h2>"Chord book"</h2>
      <p>"{Chord.all.count(chord => progress.chords.has(chord))} of {Chord.all.size}"</p>
    </header>
    <ul>
      for chord in Chord.all {
        is_found = progress.chords.has(chord)
        <li class.found={is_found}>
          <strong>{chord.symbol}</strong>
          " "
          <small>{chord.letters}</small>
          if is_found { <span class="sr-only">", found"</span> }
        </li>
      }
    </ul>
  </section>
}
