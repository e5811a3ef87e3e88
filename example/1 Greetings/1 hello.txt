# Hello, and thank you
teach: ᎣᏏᏲ, ᏩᏙ

ᎣᏏᏲ! ᏩᏙ.
