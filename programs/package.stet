stet 55

package local/pdqsort sha384:5b2af8b2f10392361eb4299a82bf2e6c47b6e2c5708667f42abe4da74b0ec57ddceb0f33e24f7bbf5ec250aadae543e6
