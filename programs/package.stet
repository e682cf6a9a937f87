stet 55

package local/pdqsort sha384:4707eb0aa03146ad4998051146d21a081f512b5f95c47e33430bd18aee710431e35bda4bdee42108c9aed07d7816207a
