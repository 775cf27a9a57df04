/* Each day has its own light. The sun crosses the valley as the week goes by. */
.sky-monday    { --sky-top: #a9d4ee; --sky-bottom: #fdf1da; --haze: #7f9fc4; --sun: 330px 560px }
.sky-tuesday   { --sky-top: #9fd3e8; --sky-bottom: #eef8ee; --haze: #6fa2b5; --sun: 440px 450px }
.sky-wednesday { --sky-top: #b9c8dc; --sky-bottom: #f1f0ea; --haze: #8391ab; --sun: 570px 400px }
.sky-thursday  { --sky-top: #93c8f2; --sky-bottom: #e9f5fc; --haze: #6f9bcf; --sun: 700px 380px }
.sky-friday    { --sky-top: #a8d8d8; --sky-bottom: #fdf4cf; --haze: #78a5a8; --sun: 830px 400px }
.sky-saturday  { --sky-top: #c0c6ee; --sky-bottom: #ffe9d6; --haze: #9591c4; --sun: 950px 460px }
.sky-sunday    { --sky-top: #dcbfdf; --sky-bottom: #ffe2b8; --haze: #b287ab; --sun: 1070px 570px }

/* Practice has a light that no day has, and no sun. */
.sky-practice  { --sky-top: #a9d9b8; --sky-bottom: #f3f8e4; --haze: #6f9f86; --sun: -200px -200px }
