stet 55

package local/pdqsort sha384:1dbfed236b3c4c92dcded033cd4d61ae781effbc1ff4faa5d9e47c97b9902c8061f5fe8cdc7eba94a0a24ba993e4981e
