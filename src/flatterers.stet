// Those who are after the cheese. The fox is the player, and the magpie only comes with --rival.

pub type Flatterer = fox | magpie
