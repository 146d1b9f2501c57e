// The things that there are to find in every house.

pub table Sort | label: Str   | smell: Str {
  sock         | "Socks"      | "a sock"
  crumb        | "Crumbs"     | "something to eat"
  warm         | "Warm spots" | "somewhere warm"
}

pub table Keepsake | sort: Sort | title: Str                | color: Literal | memory: Str {
  red_sock         | :sock      | "The red sock"            | "#d9483b"      | "Lost since Christmas. Yours now."
  garden_sock      | :sock      | "The gardening sock"      | "#5f9a4c"      | "It smells of worms and Saturdays."
  striped_sock     | :sock      | "The striped sock"        | "#3f7fc4"      | "Somebody else once had a den here."
  woolly_sock      | :sock      | "The woolly sock"         | "#a266b0"      | "As long as you are, and twice as fluffy."
  gym_sock         | :sock      | "The gym sock"            | "#ec8f2e"      | "The finest thing you have ever smelled."
  best_sock        | :sock      | "The Sunday sock"         | "#2f8f8a"      | "Saved for best. It's a bit damp now."
  baby_sock        | :sock      | "The baby's sock"         | "#ee8fae"      | "So there's another puppy in this house."
  toast            | :crumb     | "A corner of toast"       | "#d79a4e"      | "Butter side down, as promised."
  popcorn          | :crumb     | "Some popcorn"            | "#fff0c4"      | "From a film that nobody remembers."
  cheese           | :crumb     | "A crumb of cheese"       | "#f5c542"      | "Aged four months, just out of the broom's reach."
  cereal           | :crumb     | "Three cereal hoops"      | "#e8a858"      | "The baby throws them. You like the baby."
  cookie           | :crumb     | "Half a cookie"           | "#b9793f"      | "Left unattended for almost a minute."
  cracker          | :crumb     | "An animal cracker"       | "#e6bd7c"      | "It might have been a lion. You won."
  cake             | :crumb     | "Birthday cake"           | "#f29cb2"      | "You are not allowed up here. It's wonderful."
  sunbeam          | :warm      | "The sunbeam"             | "#f6b73c"      | "It moves, so you have to keep an eye on it."
  hearth           | :warm      | "The hearthstone"         | "#ee7433"      | "Warm on one side. Turn over. Warm on the other."
  seed_bed         | :warm      | "The seedlings' warm mat" | "#9cbb45"      | "Just small enough to get in, just big enough to get up."
  radiator         | :warm      | "The secret radiator"     | "#e25d5d"      | "It ticks, like a very slow mother."
  window_seat      | :warm      | "The window seat"         | "#f0a35e"      | "So that's where the squirrels are kept."
  sofa_dent        | :warm      | "The dent in the sofa"    | "#dd7a9a"      | "Still warm from your favorite person."
  quilt            | :warm      | "The big bed"             | "#b983d6"      | "Just for tonight, they say."
}
