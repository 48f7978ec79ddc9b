# facepack
A Stet package that packs a face's expressions into a small block of bytes, and blends them straight from it.
