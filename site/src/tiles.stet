// A word drawn large, with each character over its name. It's for someone with a little sight, or
// for a colleague. A screen reader skips it, since the spelling is beside it in words.
import ./spelling { name }

// `suspects` are the positions of the characters that a repair would change.
pub view Tiles(text: Str, suspects: [Int]) {
  <div class="tiles" aria-hidden="true">
    for at, c in text.char_list() key at {
      <span class="tile" class.suspect={suspects.has(at)}>
        <b>"{c}"</b>
        <small>{name(c)}</small>
      </span>
    }
  </div>
}
