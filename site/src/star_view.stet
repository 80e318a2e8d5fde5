import icons { Icon }

import ./progress { Star }

table label(star: Star) -> Str {
  :unearned => "No star yet"
  :silver   => "Silver star"
  :gold     => "Gold star"
}

pub view StarMark(star: Star) {
  <span class="star {star.name}" role="img" aria-label={label(star)}>
    <Icon name={icons.star}/>
  </span>
}
