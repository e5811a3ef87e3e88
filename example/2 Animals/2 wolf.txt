# The wolf
teach: ᏩᏯ

ᎣᏏᏲ, ᏩᏯ!
