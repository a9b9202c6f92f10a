// A commuter's Look picks from each of these.
pub const skins: [Literal] = ["#fbd9bd", "#f2bf9a", "#e0a777", "#c68a58", "#a56b42", "#875637"]
pub const hairs: [Literal] = ["#2f2430", "#4d3024", "#7a4424", "#c2572b", "#e3b552", "#d8d4dc"]
pub const trousers: [Literal] = ["#35406b", "#45404f", "#55708f", "#4f5b45"]

pub const coats: [Literal] = [
  "#e2604f", "#f0ad3d", "#6f9be0", "#9c78c9", "#8fb862", "#ef94ad", "#d9cdb8", "#5cc2c0",
  "#f2e56b", "#c8479b", "#3c9160", "#5560cf", "#8b93a3", "#96603f",
]

// There's a coat for everyone on two benches, one leaving and one arriving.
expect Set.of(coats.map(color => "{color}")).size == 14
