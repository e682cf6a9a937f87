stet 55

package local/pdqsort sha384:91c6592229a101c9756488f34c493f5897f6e2ff9e7787d77c2ade26f3268ae2f52cd1b84f10a51df9fbf7cf052894fd
