# The dog meets the wolves
ᎣᏏᏲ, ᎠᏂᏩᏯ!
ᏏᏲ, ᎩᏟ!
