package oldsearch

import "math/bits"

// encodeLength squeezes a length into a byte, by keeping only its four highest bits. Lengths up to
// 16 are exact, and one byte stands for every length from 960 to 1023.
func encodeLength(length int) byte {
	shift := max(bits.Len(uint(length))-4, 0)
	return byte(shift*8 + length>>shift)
}

// decodeLength returns the least length that has this code.
func decodeLength(code byte) int {
	shift := max(int(code)/8-1, 0)
	return (int(code) - shift*8) << shift
}
