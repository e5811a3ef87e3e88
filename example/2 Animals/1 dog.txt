# The dog
teach: ᎩᏟ
review: ᏩᏙ

ᏏᏲ, ᎩᏟ!
