comments -> db 5
comments -> posts 6
comments -> users 3
pages -> comments 4
pages -> posts 9
pages -> users 2
posts -> comments 2
posts -> db 8
posts -> users 4
users -> db 7
users -> posts 1
