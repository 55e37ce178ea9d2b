// Keys for room 2. Its window and its cursor start on C8, and its dog on A3.

pub const prism_on_c5 = "www2\r"

// A red filter on C8 draws the dog east, and a mirror on C4 sends the beam to meet it, in 3 turns.
pub const wake_dog = "3\rzwwww1r\r"

// These lead the dog onto C8, in 9 turns.
pub const block_window = "www3\rss2\rwwxs1\rsxwd2rrr\rsa3\rzz"

// Three ways to win. So that one can follow another, the first two begin by taking the cursor to
// the corner at A8, and each ends by rotating the held pieces back.
pub const short_way = "ssssssaaddwww2r\r3\rs1r\raa2rr\rr1r"
pub const usual_way = "ssssssaadd3\rzxww1r\raa2rrr\rr1r"
pub const hinted_way = "h\rhzhxh\rh\rr1r"
