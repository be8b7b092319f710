// Answers readers.py with Go's reader of TZif. Each line of input is "types" or "instants", a path
// and some times in seconds, with tabs between them. Each line of output is a list in JSON.
package main

import (
	"bufio"
	"encoding/json"
	"os"
	"strconv"
	"strings"
	"time"
)

func must[T any](value T, err error) T {
	if err != nil {
		panic(err)
	}
	return value
}

func main() {
	input := bufio.NewScanner(os.Stdin)
	input.Buffer(nil, 1<<24)
	for input.Scan() {
		words := strings.Split(input.Text(), "\t")
		zone := must(time.LoadLocationFromTZData("", must(os.ReadFile(words[1]))))
		answers := []any{}
		for _, word := range words[2:] {
			t := time.Unix(must(strconv.ParseInt(word, 10, 64)), 0).UTC()
			if words[0] == "types" {
				name, offset := t.In(zone).Zone()
				answers = append(answers, []any{offset, name})
			} else {
				found := time.Date(t.Year(), t.Month(), t.Day(), t.Hour(), t.Minute(), t.Second(), 0, zone)
				answers = append(answers, found.Unix())
			}
		}
		must(os.Stdout.Write(append(must(json.Marshal(answers)), '\n')))
	}
}
