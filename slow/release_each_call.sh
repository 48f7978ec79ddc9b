#!/bin/sh
# A release proves only the claims that its program reaches, so each of the package's calls is
# released in a program of its own, and then all of them together. Run this from the package's
# folder, after any change to a claim or a proof.
set -e
. test/support/caller.sh

# Each line starts with a call's name. Its arguments come from input, so that no claim is spared.
cat > "$work/calls" <<'END'
pack _ = facepack.pack(face_of(input), [weights_of(input)], F64(input.size), F32(input[0]))
measure _ = facepack.measure(facepack.Block.open(input), face_of(input), [weights_of(input)])
find_twins _ = facepack.find_twins(face_of(input).neutral)
clear_pinned_movements var face = face_of(input); face.clear_pinned_movements(); _ = face
open _ = facepack.Block.open(input)
blend var mesh = face_of(input).neutral; facepack.Block.open(input).blend(weights_of(input), edit mesh); _ = mesh
blended _ = facepack.Block.open(input).blended(weights_of(input))
cutoff _ = facepack.Block.open(input).cutoff()
storage _ = facepack.Block.open(input).storage()
vertex_count _ = facepack.Block.open(input).vertex_count()
expression_count _ = facepack.Block.open(input).expression_count()
neutral _ = facepack.Block.open(input).neutral(input[0])
originals _ = facepack.Block.open(input).originals()
slot_count _ = facepack.Block.open(input).slot_count()
vertex_in _ = facepack.Block.open(input).vertex_in(input[0])
END

listed=$(cut -d ' ' -f 1 "$work/calls" | sort)
offered=$(stet doc facepack.stet --quiet | sed -n 's/^pub fn \([A-Za-z]*\.\)*\([a-z0-9_]*\).*/\2/p' | sort)
[ "$listed" = "$offered" ] || { echo "this script needs a line for each of:" $offered; exit 1; }

# Prints a program whose statements are on standard input.
program() {
  cat <<END
import io
import studio/facepack

pub fn weights_of(input: [u8]) -> List<F32> { input.map(byte => F32(byte)) }

pub fn face_of(input: [u8]) -> facepack.Face {
  neutral: List<facepack.Vector> = input.map(byte => [F32(byte); 3])
  facepack.Face { neutral, expressions: List.filled(input.size, neutral) }
}

fn main() {
  input = io.read_stdin()
$(tr ';' '\n' | sed 's/^ */  /')
}
END
}

while read -r name statements; do
  echo "$statements" | program | release "only_$name"
done < "$work/calls"

cut -d ' ' -f 2- "$work/calls" | program | release all_calls
