main -> web/router 6
main -> jobs/scheduler 2
main -> platform/config 4
web/router -> web/pages/candidates 5
web/router -> web/pages/openings 4
web/router -> web/pages/interviews 3
web/router -> web/session 7
web/session -> accounts/users 8
web/session -> accounts/permissions 5
web/pages/candidates -> web/widgets/table 9
web/pages/candidates -> web/widgets/forms 14
web/pages/candidates -> hiring/candidates/profile 22
web/pages/candidates -> hiring/candidates/search 8
web/pages/openings -> web/widgets/table 6
web/pages/openings -> web/widgets/forms 11
web/pages/openings -> hiring/openings/posting 17
web/pages/interviews -> web/widgets/calendar 12
web/pages/interviews -> hiring/interviews/schedule 15
web/pages/interviews -> hiring/interviews/feedback 9
web/widgets/table -> web/widgets/format 7
web/widgets/forms -> web/widgets/format 5
web/widgets/calendar -> web/widgets/format 4
web/widgets/format -> platform/i18n 13
hiring/candidates/profile -> hiring/candidates/resume 10
hiring/candidates/profile -> hiring/openings/pipeline 3
hiring/candidates/profile -> storage/sql/query 19
hiring/candidates/resume -> storage/files 8
hiring/candidates/search -> hiring/candidates/profile 6
hiring/candidates/search -> storage/sql/query 12
hiring/openings/posting -> hiring/openings/pipeline 9
hiring/openings/posting -> accounts/permissions 4
hiring/openings/posting -> storage/sql/query 11
hiring/openings/pipeline -> hiring/candidates/profile 16
hiring/openings/pipeline -> hiring/interviews/schedule 2
hiring/openings/pipeline -> mail/outbox 6
hiring/interviews/schedule -> hiring/openings/pipeline 7
hiring/interviews/schedule -> accounts/users 5
hiring/interviews/schedule -> mail/outbox 8
hiring/interviews/feedback -> hiring/interviews/schedule 4
hiring/interviews/feedback -> storage/sql/query 7
jobs/scheduler -> jobs/reminders 3
jobs/scheduler -> jobs/cleanup 2
jobs/reminders -> hiring/interviews/schedule 6
jobs/reminders -> mail/outbox 4
jobs/cleanup -> hiring/candidates/resume 3
jobs/cleanup -> storage/files 5
mail/outbox -> mail/templates 9
mail/outbox -> platform/log 3
mail/templates -> web/widgets/format 2
mail/templates -> platform/i18n 10
accounts/users -> accounts/permissions 6
accounts/users -> storage/sql/query 14
accounts/permissions -> storage/sql/query 5
storage/files -> platform/config 3
storage/sql/query -> storage/sql/pool 12
storage/sql/query -> platform/log 4
storage/sql/pool -> storage/sql/query 1
storage/sql/pool -> platform/config 6
platform/i18n -> platform/config 2
platform/log -> platform/config 3
