stet 55

package local/pdqsort sha384:caa286fe56fe371ce29265a9cde62be28676724d271ea839fc56ea8662695c3323cd6c708ebe5d6402a0ddc985bd5273
