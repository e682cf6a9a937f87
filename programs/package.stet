stet 55

package local/pdqsort sha384:076880d511b46e573edc5d95769fde22a24842288f6a57b05ab6574e9dfa848d922f658ae57ebaf2f2396bf7808c7b22
