stet 55

package local/pdqsort sha384:e2177618c1cb05340dbde517c5e3a04f25d8f15485a31fa3cb3291b6eb2f7c24e8681b16add3070365b4812552f19a0d
