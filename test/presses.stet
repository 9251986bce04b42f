// Runs of keys that several tests press. This is a .stet file so that run.stet can import it too.

// The keys that win each floor of palace 9, which take her to step 17, and in the end to step 158.
// They're the moves of the player in src/playing/courier.tests, so they change if the odds do.
pub const first_floor = " waf2ddwwaf4f3f2dsasf7f2wss ww\r"

pub const second_floor =
  " wadsaf3dwwsaawf3f6f5f2sddwa7dss a f5f1df3wf2aaf7wf6df5f7af6df5af6df3asddw5f6saa"
    + "wf5f3f7f1sddwaf3f5dss6s3 wwa\rdsa dwa\r"

pub const third_floor =
  " dsf2wf3dsf3f2waaf2f3df4dasf3wdf4asddf3f4f5asawwd6aa dd f2wa5f7sas5d1s5f7f1wf2f5"
    + "f4sawww4d2s4f2wsf2wf4f5f7aswf5sf4f2ddwaa5f4f2f7df5adsaf2f5df1assd4w5sf1f5waf4f1d"
    + "sd5 aw\ra4wdd aasd\r"

pub const win = first_floor + second_floor + third_floor

// All of the win but its last Enter.
pub const almost_win = win[..win.size - 1]

// In palace 3, after a first step north, she paces until her flask is dry.
pub const pace_until_parched = "ws".repeat(9)

// In palace 39, she then has seven rooms in mind at step 16, and a door to an eighth to her east.
pub const fill_mind_in_39 = "swdwaswaswdsaaaaasdsad"

// In palace 199, she then has seven rooms in mind and no water, at step 30.
pub const drain_flask_in_199 = " dwdadaawas5" + "ws".repeat(10)

// In palace 3, these leave her exploring, picking a room, warned, in the help, asked by q or r, and
// parched.
pub const ways_into_modes: List<Text> = [
  "w",
  "wf",
  " wf1",
  "w?",
  "wq",
  "wr",
  "w" + pace_until_parched,
]

pub const printable_keys = List.filled_by(95, at => "{Char(u8(32 + at))}")

// Those, with Enter, Esc and an arrow.
pub const common_keys = printable_keys + ["\r", "\x1b", "\x1b[A"]
