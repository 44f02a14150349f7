admin -> auth 9
admin -> catalog 17
admin -> orders 22
admin -> reports 8
admin -> templates 26
admin -> users 12
api -> auth 11
api -> cart 9
api -> catalog 14
api -> orders 16
api -> search 4
auth -> config 4
auth -> log 6
auth -> sessions 14
auth -> users 19
cart -> catalog 12
cart -> inventory 6
cart -> money 10
cart -> pricing 18
cart -> sessions 7
cart -> orders 2
catalog -> db 31
catalog -> i18n 9
catalog -> inventory 3
catalog -> pricing 1
cron -> invoices 5
cron -> log 3
cron -> mailer 4
cron -> reports 6
db -> config 7
db -> log 11
inventory -> catalog 15
inventory -> db 18
inventory -> orders 1
invoices -> mailer 6
invoices -> money 21
invoices -> orders 24
invoices -> templates 8
log -> config 3
mailer -> config 5
mailer -> log 4
mailer -> templates 12
orders -> cart 16
orders -> db 42
orders -> inventory 11
orders -> invoices 2
orders -> money 19
orders -> payments 13
orders -> shipping 9
orders -> users 8
payments -> config 6
payments -> log 14
payments -> money 27
payments -> orders 4
pricing -> catalog 20
pricing -> money 34
pricing -> promotions 12
promotions -> catalog 7
promotions -> db 10
promotions -> money 8
promotions -> pricing 9
promotions -> cart 3
reports -> admin 1
reports -> db 28
reports -> money 13
reports -> orders 15
search -> catalog 18
search -> db 6
search -> i18n 5
sessions -> db 9
sessions -> users 5
shipping -> config 3
shipping -> inventory 8
shipping -> money 7
storefront -> auth 8
storefront -> cart 23
storefront -> catalog 29
storefront -> orders 10
storefront -> search 7
storefront -> templates 48
templates -> i18n 22
templates -> money 6
users -> auth 2
users -> db 25
users -> mailer 3
