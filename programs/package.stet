stet 55

package local/pdqsort sha384:36f3c972ef18fa64950fcff9c57bf42bcd318174954257fdbdc45e4812a432b72355718d30a160c3cc3e5d0e3b33958b
