{"student":"Ana","student_number":"","counselor":"Mr. Bell","contact":"","statement":"","schools":[{"id":1,"name":"North","place":"","calendar":"semesters","full_year":3000,"scale":{"bands":[{"grade":"a_plus","marks":"A+"},{"grade":"a","marks":"A"},{"grade":"a_minus","marks":"A-"},{"grade":"b_plus","marks":"B+"},{"grade":"b","marks":"B"},{"grade":"b_minus","marks":"B-"},{"grade":"c_plus","marks":"C+"},{"grade":"c","marks":"C"},{"grade":"c_minus","marks":"C-"},{"grade":"d_plus","marks":"D+"},{"grade":"d","marks":"D"},{"grade":"d_minus","marks":"D-"},{"grade":"f","marks":"F"},{"grade":"pass","marks":"P, CR, S"},{"grade":"no_pass","marks":"NP, NC, U"},{"grade":"in_progress","marks":"IP, I"},{"grade":"withdrawn","marks":"W"}]}},{"id":2,"name":"South","place":"","calendar":"semesters","full_year":30000,"scale":{"bands":[{"grade":"a_plus","marks":"97-100"},{"grade":"a","marks":"93-96"},{"grade":"a_minus","marks":"90-92"},{"grade":"b_plus","marks":"87-89"},{"grade":"b","marks":"83-86"},{"grade":"b_minus","marks":"80-82"},{"grade":"c_plus","marks":"77-79"},{"grade":"c","marks":"73-76"},{"grade":"c_minus","marks":"70-72"},{"grade":"d_plus","marks":"67-69"},{"grade":"d","marks":"63-66"},{"grade":"d_minus","marks":"60-62"},{"grade":"f","marks":"0-59"},{"grade":"pass","marks":"P, CR, S"},{"grade":"no_pass","marks":"NP, NC, U"},{"grade":"in_progress","marks":"IP, I"},{"grade":"withdrawn","marks":"W"}]}},{"id":3,"name":"Third","place":"","calendar":"trimesters","full_year":3000,"scale":{"bands":[{"grade":"a_plus","marks":"A+"},{"grade":"a","marks":"A"},{"grade":"a_minus","marks":"A-"},{"grade":"b_plus","marks":"B+"},{"grade":"b","marks":"B"},{"grade":"b_minus","marks":"B-"},{"grade":"c_plus","marks":"C+"},{"grade":"c","marks":"C"},{"grade":"c_minus","marks":"C-"},{"grade":"d_plus","marks":"D+"},{"grade":"d","marks":"D"},{"grade":"d_minus","marks":"D-"},{"grade":"f","marks":"F"},{"grade":"pass","marks":"P, CR, S"},{"grade":"no_pass","marks":"NP, NC, U"},{"grade":"in_progress","marks":"IP, I"},{"grade":"withdrawn","marks":"W"}]}}],"home_id":3,"lines":[{"id":4,"school_id":1,"year":2023,"term":"fall","title":"Art","level":"regular","mark":"D","printed_credit":"0.5"},{"id":5,"school_id":1,"year":2024,"term":"fall","title":"Art","level":"regular","mark":"A","printed_credit":"1/3"},{"id":6,"school_id":1,"year":2025,"term":"fall","title":"Art","level":"regular","mark":"P","printed_credit":"0.5"}],"answers":{"merges":[{"placements":[{"line_id":4,"from":0},{"line_id":5,"from":5405400000},{"line_id":6,"from":5405400000}]}],"differences":[],"reopened":[],"repeat_nothing":[],"crowded":[4,5,6]},"policy":{"repeats":"latest","transfers":"averaged","signs":"counted","weighting":"unweighted"},"subjects":{"tags":[],"required":[]},"has_shorter_table":false,"finished_on":"2027-03-01","last_id":6}
