stet 55

package local/pdqsort sha384:bc02df532f102de90d2daee5578fb557ba11dfd47d5c16bdf3586d90c24e970d7124e081be0c45056b24c8b724ee499a
