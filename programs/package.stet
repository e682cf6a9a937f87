stet 55

package local/pdqsort sha384:383306c5008a1abbcd8fbb0f4bef1e0d73832636ed2026c5cf41fd3cb3e7dc226c8f9794f7ba8daa39c4672a2000475e
