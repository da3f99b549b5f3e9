// The pieces on the table, and where each is laid out at first.
import /site/src/rules/materials { Material }
import ./shapes { Shape }

pub table Garment | title: Str       | material: Material | shape: Shape | x: F32 | y: F32 | angle: F32 {
  wool_scarf      | "wool scarf"     | :wool              | :scarf       | -44    | 27     | 0.1
  silk_scarf      | "silk scarf"     | :silk              | :scarf       | 45     | 29     | -0.09
  cotton_sock     | "cotton sock"    | :cotton            | :sock        | 69     | -16    | 0.15
  wool_sock       | "wool sock"      | :wool              | :sock        | -70    | -17    | -0.1
  polyester_sock  | "polyester sock" | :polyester         | :sock        | -39    | -17    | 0.3
  nylon_sock      | "nylon sock"     | :nylon             | :sock        | 37     | -12    | -0.15
  balloon         | "balloon"        | :rubber            | :balloon     | -2     | 2      | 0.45
}
