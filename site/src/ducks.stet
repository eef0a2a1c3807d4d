// The score is kept in rubber ducks.
import ./voyage { most_ducks }

pub view Duck(is_won: Bool = true) {
  <svg class="duck" class.missed={not is_won} viewBox="0 0 32 28" aria-hidden="true">
    <path d="M25 7l7 2-7 3z" fill="#ff8a3d"/>
    <path d="M1 11c3 3 8 4 13 3h9c9 5 4 13-4 13h-8C3 27 0 19 1 11z" fill="#ffd23f"/>
    <circle cx="19.5" cy="8.5" r="7.5" fill="#ffd23f"/>
    <path d="M8 18c3 1 7 1 10 0 0 6-9 7-10 0z" fill="#eeae1c"/>
    <circle cx="22" cy="7" r="1.3" fill="#22303c"/>
  </svg>
}

// The ducks that one crossing won, and the shadows of those that it didn't.
pub view Ducks(count: Int) {
  <span class="ducks" role="img" aria-label={count.with_noun("duck", "ducks")}>
    for i in 0..most_ducks { <Duck is_won={i < count}/> }
  </span>
}
